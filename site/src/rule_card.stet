// The card that gives the farm's rules. It leaves out those about water that this field hasn't got.
import ./art { CropIcon, WaterIcon }
import ./crops { Crop, Rule }
import ./farm
import ./ground { Water }

pub view RuleCard() {
  live waters = farm.field.ground.water.values()

  <section class="panel" aria-label="The farm's rules">
    <h2>"The farm's rules"</h2>
    <ul class="rules">
      <CropRule crop={:beans} title={Rule.bean_blight.title} wording={Rule.bean_blight.wording}/>
      <CropRule crop={:wheat} title={Rule.hungry_wheat.title} wording={Rule.hungry_wheat.wording}/>
      <CropRule crop={:roots} title={Rule.wireworm.title} wording={Rule.wireworm.wording}/>
      <CropRule crop={:clover} title="Easy clover" wording="Clover follows anything, even itself."/>
      if @waters.has(:marsh) {
        <WaterRule water={:marsh} rule={:marsh_rot} when="every year"/>
      }
      if @waters.first_where(water => water != :marsh) is some(flood) {
        <WaterRule water={flood} rule={:flood_water} when="in its numbered year"/>
      }
    </ul>
  </section>
}

view CropRule(crop: Crop, title: Str, wording: Str) {
  live allowed = Crop.all.filter(previous => crop.may_follow(previous))

  <li>
    <span class="picture" aria-hidden="true"><CropIcon crop={crop}/></span>
    <strong>{title}</strong>
    <span class="detail" aria-hidden="true">
      "grows after"
      if @allowed.size == Crop.all.size {
        " any crop"
      } else {
        for previous in @allowed { <CropIcon crop={previous}/> }
      }
    </span>
    <span class="wording">{wording}</span>
  </li>
}

view WaterRule(water: Water, rule: Rule, when: Str) {
  <li>
    <span class="picture"><WaterIcon water={water}/></span>
    <strong>{rule.title}</strong>
    <span class="detail">{when}</span>
    <span class="wording">{rule.wording}</span>
  </li>
}
