// Two tabs on two fields, while the storage fills and empties, compared with a plain model after
// each step. Both what the tabs show and what's in the storage have to agree with it.
import random
import test_tabs { BrowserTab, css, open_tab }
import ./playing { own_beds, plant_healthy, play_to_end, saved_text }

with test_tabs

type Step = hint | clear | win | change_field | reload | fill_or_make_room

// Every bed that's planted here is on the right track, so a plan is just its number of beds.
table Place | id: Str | card: Str            | beds: Int {
  corners   | "1"     | "1. Four Corners"    | 3
  furrows   | "2"     | "2. Crooked Furrows" | 4
}

type Mark = hinted | won | starred

data Work { plans: Map<Place, Int> = Map(), marks: Set<(Place, Mark)> = Set() }

data Model {
  is_full: Bool = false,
  saved: Work = Work {},
  // These have an item for each tab.
  unsaved: List<Work> = [Work {}, Work {}],
  places: List<Place> = [:corners, :furrows],
}

fn Model.plan_in(self, tab: Int) -> Int {
  @unsaved[tab].plans.get(@places[tab]) else (@saved.plans.get(@places[tab]) else 0)
}

fn Model.mark(edit self, tab: Int, mark: Mark) { @unsaved[tab].marks.add((@places[tab], mark)) }

fn Model.move(edit self, tab: Int, beds: Int) {
  @unsaved[tab].plans[@places[tab]] = beds
  @save(tab)
}

fn Model.save(edit self, tab: Int) {
  if @is_full { return }
  work = replace(edit @unsaved[tab], Work {})
  for mark in work.marks { @saved.marks.add(mark) }
  for place, beds in work.plans {
    @saved.plans[place] = beds
    @unsaved[1 - tab].plans.swap_remove(place)
  }
}

fn take_step(step: Step, tab: BrowserTab, at: Int, edit model: Model) {
  place = copy model.places[at]
  match step {
    :hint => if model.plan_in(at) < place.beds {
      tab.click("Hint")
      model.mark(at, :hinted)
      model.move(at, model.plan_in(at) + 1)
    }
    :clear => if model.plan_in(at) > 0 {
      tab.click("Clear")
      model.move(at, 0)
    }
    :win => if place == :corners {
      take_step(:clear, tab, at, edit model)
      plant_healthy(tab)
      play_to_end(tab)
      tab.click("Stay and look")
      model.mark(at, :won)
      if [model.saved, model.unsaved[at]].all(work => not work.marks.has((place, :hinted))) {
        model.mark(at, :starred)
      }

      model.move(at, place.beds)
    }
    :change_field => {
      model.places[at] = Place.all[1 - Int(place)]
      tab.click("Fields")
      tab.click(css(".field-card .name", text: model.places[at].card))
    }
    :reload => {
      tab.reload()
      model.save(at)
      model.unsaved[at] = Work {}
    }
    :fill_or_make_room => {
      model.is_full = not model.is_full
      tab.set_storage_full(model.is_full)
    }
  }
}

test "whenever there's room, a tab saves all that it has, and loses none of the other's work" {
  set_time_limit(120s)
  var rng = random.new(each(0..6)), model = Model {}
  tabs = [open_tab("/?field=1"), open_tab("/?field=2")]

  // Moves are likelier than the rest, so that several of them meet a full storage.
  steps = Step.all[..] + [Step.hint, :hint, :fill_or_make_room]
  for _ in 0..50 {
    actor = rng.below(2)
    take_step(steps[rng.below(steps.size)], tabs[actor], actor, edit model)
    for at, tab in tabs { expect own_beds(tab) == model.plan_in(at) }

    stored = json.decode<Records>(saved_text(tabs[0]))
    for place in Place.all {
      record = stored.of_field(place.id)
      expect record.beds.size == (model.saved.plans.get(place) else 0)
      expect [record.has_had_hint, record.is_won, record.is_won_unaided]
        == Mark.all.map(mark => model.saved.marks.has((place, mark)))
    }
  }
}
