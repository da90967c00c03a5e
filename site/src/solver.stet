// Searches for a way to finish a plan. The search only proposes, and the harvest's check decides.
import ./beds { Spot }
import ./crops { Crop }
import ./field { Field, is_one_of }
import ./grid { Cell, Side, Year, all_turns, cells_of }
import ./harvest { failures_of, is_healthy }
import ./plan { Plan, Planting }

// A healthy plan that has all of this one's beds where they are, if the search finds one. The beds
// that it adds come last, starting with the one that had the fewest choices.
pub fn finish(plan: Plan, field: Field) -> Plan? {
  claim if result is some(finished) { is_healthy(finished, field.ground) }
  claim if result is some(finished) {
    finished.side == plan.side and finished.plantings.starts_with(plan.plantings)
  }

  claim if field.allows(plan) and result is some(finished) { field.allows(finished) }

  var finished = copy plan
  for planting in try endings(plan, field, 1).first() {
    if not finished.plant(planting) { return none }
  }

  if is_healthy(finished, field.ground) { finished } else { none }
}

// Up to `limit` ways to add the missing beds. Swapping two beds that are alike isn't another way.
pub fn endings(plan: Plan, field: Field, limit: Int) -> List<List<Planting>> {
  claim every ending in result {
    every planting in ending { is_one_of(planting, field.beds) }
  }

  if not failures_of(plan, field.ground).is_empty() { return [] }
  var search = Search.new(plan, field, limit)
  choices = choices_in(field)
  search.explore(choices, List.filled_by(choices.size, at => at))
  search.found.map(path => path.map(at => choices[at].planting))
}

// Each place for an unplanted bed that has room and adds no failure. The same crop on the same
// patches is listed once.
pub fn ways_on(plan: Plan, field: Field) -> List<Planting> {
  search = Search.new(plan, field, 0)
  var ways = Map<(Crop, List<Int>), Planting>()
  for choice in choices_in(field) {
    if search.allows(choice) {
      ways[(choice.planting.crop, choice.places)] = choice.planting
    }
  }

  ways.values()
}

// One way to put down one bed. The search knows a cell by its place in reading order.
type Choice { planting: Planting, places: List<Int> }

fn Choice.of(planting: Planting, side: Side) -> Choice {
  Choice { planting, places: planting.cells.map(cell => place_of(cell, side)).sorted() }
}

fn place_of(cell: Cell, side: Side) -> Int { cell.row * side + cell.column }

// Every way to put down a bed that would be healthy if it were alone in the field.
fn choices_in(field: Field) -> List<Choice> {
  claim every choice in result { is_one_of(choice.planting, field.beds) }

  var choices = List<Choice>(), seen = Set<(Int, List<Int>)>()
  for bed in 0..field.beds.size {
    for spot in spots_in(field.side()) {
      planting = field.planting(bed, spot)
      if not thrives_alone(planting, field) { continue }
      choice = Choice.of(planting, field.side())
      if not seen.has((bed, choice.places)) {
        seen.add((bed, choice.places))
        choices.push(choice)
      }
    }
  }

  choices
}

fn spots_in(side: Side) -> List<Spot> {
  cells_of(side).flat_map(handle => all_turns.map(turns => Spot { handle, turns }))
}

fn thrives_alone(planting: Planting, field: Field) -> Bool {
  (crop, side) = (planting.crop, field.side())
  planting.cells.all(cell => {
    cell.is_inside(side)
      and (crop.may_follow(crop) or not planting.cells.has(cell.turned(1, side)))
      and Year.all.all(
        year => crop.grows_in(field.ground.wetness(cell.turned(year.turns, side), year))
      )
  })
}

type Search {
  limit: Int,
  // Each place follows the one that's a quarter turn ahead of it, and leads the one behind.
  ahead: List<Int>,
  behind: List<Int>,
  // For each bed, the earlier beds that are just like it.
  twins: List<List<Int>>,
  crops: List<Crop?>,
  is_planted: List<Bool>,
  path: List<Int> = [],
  found: List<List<Int>> = [],
}

fn Search.new(plan: Plan, field: Field, limit: Int) -> Search {
  (side, beds) = (field.side(), field.beds)
  var search = Search {
    limit,
    ahead: cells_of(side).map(cell => place_of(cell.turned(1, side), side)),
    behind: cells_of(side).map(cell => place_of(cell.turned(3, side), side)),
    twins: List.filled_by(beds.size, bed => {
      List.filled_by(bed, other => other).filter(other => beds[other] == beds[bed])
    }),
    crops: List.filled(side * side, none),
    is_planted: List.filled(beds.size, false),
  }

  for planting in plan.plantings { search.put(Choice.of(planting, side)) }
  search
}

fn Search.put(edit self, choice: Choice) {
  for place in choice.places { @crops[place] = choice.planting.crop }
  @is_planted[choice.planting.bed] = true
}

fn Search.lift(edit self, choice: Choice) {
  for place in choice.places { @crops[place] = none }
  @is_planted[choice.planting.bed] = false
}

fn Search.allows(self, choice: Choice) -> Bool {
  crop = choice.planting.crop
  not @is_planted[choice.planting.bed] and choice.places.all(place => {
    @crops[place] is none
      and (@crops[@ahead[place]].map(previous => crop.may_follow(previous)) else true)
      and (@crops[@behind[place]].map(next => next.may_follow(crop)) else true)
  })
}

// Tries each way to cover the bare place that has the fewest. `were_open` has the positions of the
// choices that were allowed before the latest bed went in.
fn Search.explore(edit self, choices: [Choice], were_open: [Int]) {
  open = were_open.filter(at => @allows(choices[at]))
  place = @tightest_place(choices, open) else {
    @found.push(@path)
    return
  }

  for at in open {
    if @found.size == @limit { return }
    choice = choices[at]
    is_next_of_its_kind = @twins[choice.planting.bed].all(twin => @is_planted[twin])
    if not is_next_of_its_kind or not choice.places.has(place) { continue }
    @put(choice)
    @path.push(at)
    @explore(choices, open)
    _ = @path.pop()
    @lift(choice)
  }
}

// This is none once no place is bare.
fn Search.tightest_place(self, choices: [Choice], open: [Int]) -> Int? {
  var ways = List.filled(@crops.size, 0)
  for at in open {
    for place in choices[at].places { ways[place] += 1 }
  }

  bare = List.filled_by(@crops.size, place => place).filter(place => @crops[place] is none)
  bare.min_by(place => ways[place])
}
