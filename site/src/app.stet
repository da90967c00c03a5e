// The page's frame.
import icons { Icon }
import widgets/tabs
import widgets/toasts
import ./board { Board }
import ./callouts { Callouts }
import ./carried_bed { CarriedBed }
import ./farm
import ./field_list { FieldList }
import ./hand
import ./harvest_home { HarvestHome }
import ./help { Help }
import ./history { History }
import ./keys
import ./pointing
import ./reaping
import ./records
import ./remarks { Cover }
import ./report { Report }
import ./rule_card { RuleCard }
import ./shed { Shed }
import ./spotlight
import ./toolbar { Toolbar }
import ./years { PlayButton, Years }

// A healthy plan is won only by playing its seasons.
claim never uses records.Records.record_win except [reaping.bring_harvest_home]

// Only a click names a patch to plant on. Anything else plants a bed where it's shown.
claim never uses hand.plant_on except [pointing.plant_as_shown, pointing.click_patch]

view Page() {
  var shows_fields = false
  var shows_help = false

  <div class="page" on.keydown={keys.press(event)} on.contextmenu={pointing.right_click(event)}>
    <title>"{farm.entry.name} · The Turning Field Plan"</title>
    <header>
      <h1><img src="/icon.svg" alt=""/>"The Turning Field Plan"</h1>
      <button class="ghost" aria-label="How to play" on.click={@shows_help = true}>
        <Icon name={icons.circle_question_mark}/><span class="wide-only">"How to play"</span>
      </button>
      <button class="ghost" aria-label="Fields" on.click={@shows_fields = true}>
        <Icon name={icons.map}/><span class="wide-only">"Fields"</span>
      </button>
    </header>
    <main>
      <div class="left">
        <hgroup class="intro">
          <p class="label">{farm.entry.label}</p>
          <h2>{farm.entry.name}</h2>
          <p class="note">{farm.entry.note}</p>
        </hgroup>
        <div class="shed-place"><Shed/><Toolbar/></div>
      </div>
      <div class="middle">
        <tabs.Panel id="years" class="field"><Board/></tabs.Panel>
        <div class="seasons">
          <Years/>
          <PlayButton/>
        </div>
      </div>
      <div class="right">
        <div class="rules-place"><RuleCard/></div>
        <Findings/>
      </div>
    </main>
    if @shows_fields { <FieldList on.close={@shows_fields = false}/> }
    if @shows_help { <Help on.close={@shows_help = false}/> }
    if reaping.is_celebrating { <HarvestHome/> }
    <Callouts/>
    <CarriedBed/>
    <toasts.ToastList/>
  </div>
}

// Each of these can rise over the shed: an open history alone, or both while a mistake is chosen.
view Findings() {
  <div
    class="findings"
    class.has-choice={spotlight.chosen is not none}
    data-cover={Cover.findings.name}
  >
    <div class="report-place"><Report/></div>
    <div
      class="history-place"
      class.is-open={hand.chosen is not none}
      data-cover={Cover.history.name}
    >
      <History/>
    </div>
  </div>
}
