// A field and the player's plan for it. The page holds the two as one value, even in its undo
// history, so no handler can move a staked bed, bend a bed or put a plan on the wrong field.
import ./almanac { Entry }
import ./beds { Spot }
import ./grid { Cell }
import ./plan { Plan }

// The entry is Frozen so that the steps of the history share it.
pub type Game { pub readonly entry: Frozen<Entry>, pub readonly plan: Plan }
  claim @entry.field.allows(@plan)

pub fn Game.new(take entry: Entry, take plan: Plan) -> Game {
  proved require entry.field.allows(plan)
  claim result.entry.value == entry and result.plan == plan

  Game { entry: Frozen.of(entry), plan }
}

// Plants a bed, or moves it if it's planted. Returns false if it's staked, or there's no room.
pub fn Game.put(edit self, bed: Int, spot: Spot) -> Bool {
  require 0 <= bed < @entry.field.beds.size

  spec planting = old @entry.field.planting(bed, spot)
  spec others = old @plan.without(bed)
  claim result == (not old @entry.field.is_staked(bed) and others.has_room_for(planting.cells))
  claim if result {
    @plan.plantings == others.plantings + [planting]
  } else {
    identical(self, old self)
  }

  claim identical(@entry, old @entry)

  if @entry.field.is_staked(bed) { return false }
  var next = @plan.without(bed)
  if not next.plant(@entry.field.planting(bed, spot)) { return false }
  @plan = next
  true
}

// Plants or moves a bed, and sends those in its way to the shed. Returns false if it's staked, or
// would cross the fence or land on a staked bed.
pub fn Game.put_over(edit self, bed: Int, spot: Spot) -> Bool {
  require 0 <= bed < @entry.field.beds.size

  spec field = old @entry.field
  spec planting = field.planting(bed, spot)
  spec others = old @plan.without(bed)
  claim result == (not field.is_staked(bed) and field.start.has_room_for(planting.cells))
  claim if result {
    @plan.plantings == others.plantings.filter(other => not other.is_under(planting)) + [planting]
  } else {
    identical(self, old self)
  }

  claim identical(@entry, old @entry)

  // Nobody loses a bed that wasn't in the way.
  claim every other in old @plan.plantings {
    other.bed == bed
      or @plan.plantings.has(other)
      or any cell in other.cells { planting.cells.has(cell) }
  }

  // Where there's room, nothing else moves.
  claim if result and others.has_room_for(planting.cells) {
    @plan.plantings == others.plantings + [planting]
  }

  landing = @entry.field.planting(bed, spot)
  if @entry.field.is_staked(bed) or not @entry.field.can_plant_over(landing.cells) { return false }

  @plan = @plan.without(bed).cleared_for(landing)
  prove not @plan.has_bed(bed) and @plan.has_room_for(landing.cells)
  prove @plan.without(bed).plantings == @plan.plantings
  @put(bed, spot)
}

// The game with this bed back in the shed, unless it's staked.
pub fn Game.without(self, bed: Int) -> Game {
  claim result.plan == if @entry.field.is_staked(bed) { @plan } else { @plan.without(bed) }
  claim identical(result.entry, @entry)

  if @entry.field.is_staked(bed) { return self }
  Game { entry: @entry, plan: @plan.without(bed) }
}

pub fn Game.cleared(self) -> Game {
  claim result.plan == @entry.field.start and identical(result.entry, @entry)

  Game { entry: @entry, plan: @entry.field.start }
}

// Whatever the player or the page has done, a staked bed still has its soil, and whatever is on a
// patch is one of the field's beds, with its own crop and shape.
pub proof fn no_move_can_cheat(game: Game, cell: Cell) {
  spec field = game.entry.field
  claim every staked in field.start.plantings {
    if staked.cells.has(cell) { game.plan.planting_on(cell, :first) == staked }
  }

  claim if game.plan.planting_on(cell, :first) is some(planting) {
    field.beds.get(planting.bed) is some(bed)
      and planting.crop == bed.crop
      and bed.lies_on(planting.cells, planting.spot)
  }
}
