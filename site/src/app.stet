// The page's frame, and the address that says which field is open.
import router
import widgets/tabs
import widgets/toasts
import ./board { Board }
import ./drag { CarriedBed }
import ./farm
import ./hand
import ./history { History }
import ./keys
import ./report { Report }
import ./rule_card { RuleCard }
import ./shed { Shed }
import ./toolbar { Toolbar }
import ./years { PlayButton, Years }

live wanted_field = router.query("field")

task follow_address {
  restart on @wanted_field

  if not farm.open(@wanted_field else "1") { toasts.show("There's no such field.", kind: :warning) }
}

fn turn_by_right_click(event: PointerEvent) {
  if hand.held is none { return }
  event.prevent_default()

  // A finger that rests during a drag asks for the menu too.
  if not event.touch { hand.turn_bed() }
}

view Page() {
  <div class="page" on.keydown={keys.press(event)} on.contextmenu={turn_by_right_click(event)}>
    <title>"{farm.entry.name} · The Turning Field Plan"</title>
    <header>
      <h1><img src="/icon.svg" alt=""/>"The Turning Field Plan"</h1>
    </header>
    <main>
      <div class="left">
        <hgroup class="intro">
          <p class="label">{farm.entry.label}</p>
          <h2>{farm.entry.name}</h2>
          <p class="note">{farm.entry.note}</p>
        </hgroup>
        <Shed/>
        <Toolbar/>
      </div>
      <div class="middle">
        <tabs.Panel id="years" class="field"><Board/></tabs.Panel>
        <div class="seasons">
          <Years/>
          <PlayButton/>
        </div>
      </div>
      <div class="right">
        <RuleCard/>
        <Report/>
        <History/>
      </div>
    </main>
    <CarriedBed/>
    <toasts.ToastList/>
  </div>
}
