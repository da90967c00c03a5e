import random
import test_tabs { BrowserTab, css, open_blank_tab, open_tab, wait }
import ./playing {
  bed, miss_a_save, own_beds, patch, picture, plant, plant_healthy, play_to_end, saved_text,
}
import ./sample_games { beans, roots, wheat }

with test_tabs

test "each field's plan, and the choice of warnings, last through a reload" {
  tab = open_tab("/")
  plant(tab, wheat, "A3")
  tab.click("Warn me")
  tab.visit("/?field=2")
  plant(tab, 0, "B4", turns: 2)
  tab.reload()
  expect picture(tab) == "..cc/..c./.b../bb.." and not tab.is_checked("Warn me")
  tab.visit("/?field=1")
  expect picture(tab) == "cc../cc../ww../ww.."
}

test "a reload in the middle of a move loses no bed" {
  tab = open_tab("/")
  plant(tab, wheat, "A3")
  tab.click(bed(wheat))
  tab.reload()
  expect picture(tab) == "cc../cc../ww../ww.."
}

test "two tabs on one field share a plan, and neither undoes the other's work" {
  (first, second) = (open_tab("/"), open_tab("/"))
  plant(first, wheat, "A3")
  first.click(bed(beans))
  plant(second, roots, "C3")
  expect picture(first) == "cc../cc../wwrr/wwrr" and picture(second) == picture(first)
  expect first.is_disabled("Undo")
}

test "a tab on another field is left alone" {
  (first, second) = (open_tab("/"), open_tab("/?field=2"))
  plant(first, wheat, "A3")
  first.click(bed(roots))
  plant(second, 0, "A3")
  first.click(patch("C3"))
  expect picture(first) == "cc../cc../wwrr/wwrr" and second.is_enabled("Undo")
}

test "a tab that missed a save doesn't plant over it" {
  tab = open_tab("/")
  miss_a_save(tab, field: "1")
  plant(tab, beans, "C1")
  expect picture(tab) == "cc../cc../..ww/..ww"
  tab.reload()
  expect picture(tab) == "cc../cc../..ww/..ww"
}

test "a missed save of another field costs no move, and no undo" {
  tab = open_tab("/")
  miss_a_save(tab, field: "2")
  plant(tab, beans, "C1")
  expect picture(tab) == "ccbb/ccbb/..../...." and tab.is_enabled("Undo")
}

test "seasons that end after a missed save don't celebrate the other tab's plan" {
  tab = open_tab("/")
  plant_healthy(tab)
  tab.click("Play the seasons")
  miss_a_save(tab, field: "1")
  wait(10s)
  expect picture(tab) == "cc../cc../..ww/..ww" and tab.count(css(".harvest-home")) == 0
}

test "the game goes on if what's saved is nonsense, or nothing more can be saved" {
  tab = open_blank_tab()
  tab.store(:local, "turning-field", "\{\"fields\": 7}")
  tab.visit("/")
  tab.set_storage_full(true)
  plant_healthy(tab)
  expect picture(tab) == "ccbb/ccbb/wwrr/wwrr"
}

test "moves that couldn't be saved stay on the screen when another tab saves its own field" {
  (first, second) = (open_tab("/"), open_tab("/?field=2"))
  first.set_storage_full(true)
  plant(first, wheat, "A3")
  first.set_storage_full(false)
  plant(second, 0, "A3")
  plant(first, roots, "C3")
  expect picture(first) == "cc../cc../wwrr/wwrr" and picture(second) == "..cc/..c./bb../b..."
}

const unsaved_notice = "Your changes couldn't be saved on this device."

test "once there's room, a move saves the whole plan, and keeps what another tab saved" {
  (first, second) = (open_tab("/?field=8"), open_tab("/?field=2"))
  first.click("Hint")
  first.set_storage_full(true)
  first.click("Hint")
  expect first.is_visible(unsaved_notice)
  first.set_storage_full(false)
  second.click("Hint")
  for _ in 0..2 { first.click("Hint") }
  expect not first.is_visible(unsaved_notice)
  for tab in [first, second] { tab.reload() }
  expect own_beds(first) == 4 and own_beds(second) == 1
}

test "a plan that another tab has saved since wins over one that couldn't be saved" {
  (first, second) = (open_tab("/?field=8"), open_tab("/?field=8"))
  first.click("Hint")
  first.set_storage_full(true)
  first.click("Hint")
  first.set_storage_full(false)
  second.click("Clear")
  expect own_beds(first) == 0
  first.click("Hint")
  for tab in [first, second] { tab.reload() }
  expect own_beds(first) == 1 and own_beds(second) == 1
}

test "once there's room, a reload keeps the plan on the screen without another move" {
  tab = open_tab("/")
  tab.set_storage_full(true)
  plant(tab, wheat, "A3")
  tab.set_storage_full(false)
  tab.reload()
  expect picture(tab) == "cc../cc../ww../ww.."
}

test "a plan that's saved unheard wins over an unsaved one, and another field's costs no move" {
  tab = open_tab("/")
  tab.set_storage_full(true)
  plant(tab, roots, "A3")
  tab.set_storage_full(false)
  (id, expected) = each(("1", "cc../cc../..ww/..ww"), ("2", "ccbb/ccbb/rr../rr.."))
  miss_a_save(tab, field: id)
  plant(tab, beans, "C1")
  expect picture(tab) == expected
  tab.reload()
  tab.visit("/?field={id}")
  expect own_beds(tab) == 1
}

test "making room by emptying the storage doesn't cost the plan on the screen" {
  tab = open_tab("/")
  plant(tab, wheat, "A3")
  tab.set_storage_full(true)
  plant(tab, roots, "C3")
  tab.set_storage_full(false)
  tab.store(:local, "turning-field", none)
  plant(tab, beans, "C1")
  tab.reload()
  expect picture(tab) == "ccbb/ccbb/wwrr/wwrr"
}

test "a choice of warnings that couldn't be saved outlasts another tab's save" {
  (first, second) = (open_tab("/"), open_tab("/?field=2"))
  first.set_storage_full(true)
  first.click("Warn me")
  first.set_storage_full(false)
  second.click("Hint")
  first.click("Hint")
  expect not first.is_checked("Warn me") and not second.is_checked("Warn me")
}

test "a hint or a star that couldn't be saved outlasts another tab's plan for the field" {
  (first, second) = (open_tab("/"), open_tab("/"))
  has_hint = each(false, true)
  first.set_storage_full(true)
  if has_hint { first.click("Hint") }
  plant_healthy(first)
  play_to_end(first)
  first.set_storage_full(false)
  plant(second, beans, "A3")
  first.reload()
  expect picture(first) == "cc../cc../bb../bb.."
  second.click("Clear")
  plant_healthy(second)
  second.click("Fields")
  expect second.texts(css(".medal")) == [if has_hint { "won" } else { "won without hints" }]
  second.click("Close")
  play_to_end(second)
  expect second.is_visible("Won without hints") == not has_hint
}

test "a save that can't be read is set aside, and not just written over" {
  tab = open_blank_tab()
  tab.store(:local, "turning-field", "nonsense")
  tab.visit("/")
  plant(tab, wheat, "A3")
  expect tab.stored(:local, "turning-field.unread") == "nonsense"
}

// The last test has two tabs on two fields, while the storage fills and empties. After each step,
// both what the tabs show and what's in the storage have to agree with a plain model.
type Step = hint | clear | win | change_field | reload | fill_or_make_room

// Every bed that's planted here is on the right track, so a plan is just its number of beds.
table Place | id: Str | card: Str            | beds: Int {
  corners   | "1"     | "1. Four Corners"    | 3
  furrows   | "2"     | "2. Crooked Furrows" | 4
}

type Mark = hinted | won | starred

data Work { plans: Map<Place, Int> = Map(), marks: Set<(Place, Mark)> = Set() }

data Model {
  is_full: Bool = false,
  saved: Work = Work {},
  // These have an item for each tab.
  unsaved: List<Work> = [Work {}, Work {}],
  places: List<Place> = [:corners, :furrows],
}

fn Model.plan_in(self, tab: Int) -> Int {
  @unsaved[tab].plans.get(@places[tab]) else (@saved.plans.get(@places[tab]) else 0)
}

fn Model.mark(edit self, tab: Int, mark: Mark) { @unsaved[tab].marks.add((@places[tab], mark)) }

fn Model.move(edit self, tab: Int, beds: Int) {
  @unsaved[tab].plans[@places[tab]] = beds
  @save(tab)
}

fn Model.save(edit self, tab: Int) {
  if @is_full { return }
  work = replace(edit @unsaved[tab], Work {})
  for mark in work.marks { @saved.marks.add(mark) }
  for place, beds in work.plans {
    @saved.plans[place] = beds
    @unsaved[1 - tab].plans.swap_remove(place)
  }
}

fn take_step(step: Step, tab: BrowserTab, at: Int, edit model: Model) {
  place = copy model.places[at]
  match step {
    :hint => if model.plan_in(at) < place.beds {
      tab.click("Hint")
      model.mark(at, :hinted)
      model.move(at, model.plan_in(at) + 1)
    }
    :clear => if model.plan_in(at) > 0 {
      tab.click("Clear")
      model.move(at, 0)
    }
    :win => if place == :corners {
      take_step(:clear, tab, at, edit model)
      plant_healthy(tab)
      play_to_end(tab)
      tab.click("Stay and look")
      model.mark(at, :won)
      if [model.saved, model.unsaved[at]].all(work => not work.marks.has((place, :hinted))) {
        model.mark(at, :starred)
      }

      model.move(at, place.beds)
    }
    :change_field => {
      model.places[at] = Place.all[1 - Int(place)]
      tab.click("Fields")
      tab.click(css(".field-card .name", text: model.places[at].card))
    }
    :reload => {
      tab.reload()
      model.save(at)
      model.unsaved[at] = Work {}
    }
    :fill_or_make_room => {
      model.is_full = not model.is_full
      tab.set_storage_full(model.is_full)
    }
  }
}

test "whenever there's room, a tab saves all that it has, and loses none of the other's work" {
  set_time_limit(120s)
  var rng = random.new(each(0..6)), model = Model {}
  tabs = [open_tab("/?field=1"), open_tab("/?field=2")]

  // Moves are likelier than the rest, so that several of them meet a full storage.
  steps = Step.all[..] + [Step.hint, :hint, :fill_or_make_room]
  for _ in 0..50 {
    actor = rng.below(2)
    take_step(steps[rng.below(steps.size)], tabs[actor], actor, edit model)
    for at, tab in tabs { expect own_beds(tab) == model.plan_in(at) }

    stored = json.decode<Records>(saved_text(tabs[0]))
    for place in Place.all {
      record = stored.of_field(place.id)
      expect record.beds.size == (model.saved.plans.get(place) else 0)
      expect [record.has_had_hint, record.is_won, record.is_won_unaided]
        == Mark.all.map(mark => model.saved.marks.has((place, mark)))
    }
  }
}
