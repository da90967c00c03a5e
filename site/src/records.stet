// What's kept in the browser about each field, and how a plan is rebuilt from it.
import json { Json }
import ./almanac { is_wild_id }
import ./beds { Spot }
import ./field { Field, a_spot_settles_a_planting, is_one_of }
import ./game { Game }
import ./grid { Cell, Turns }
import ./harvest { is_healthy }
import ./plan { Plan, Planting, the_rest_still_fit }

pub data SavedBed { bed: u8, column: u8, row: u8, turns: Turns }

// Only this file can change a record, so its claims cover every change that the page makes to one.
pub type Record {
  pub readonly beds: List<SavedBed> = [],
  // When the beds last changed, in milliseconds since 1970. Older saves don't say, and have 0.
  pub readonly changed_at: Int = 0,
  pub readonly has_had_hint: Bool = false,
  pub readonly is_won: Bool = false,
  pub readonly is_won_unaided: Bool = false,
}

// A field's record is under its id.
pub type Records { fields: Map<Text, Record> = Map(), pub readonly warns: Bool = true }
  claim every method except [record_win] { has_same_medals(old self, self) }

spec fn has_same_medals(before: Records, after: Records) -> Bool {
  every id: Text {
    after.of_field(id).is_won == before.of_field(id).is_won
      and after.of_field(id).is_won_unaided == before.of_field(id).is_won_unaided
  }
}

spec fn differs_only_in(changed: Str, before: Records, after: Records) -> Bool {
  after.warns == before.warns
    and every id: Text { id == changed or after.of_field(id) == before.of_field(id) }
}

pub SavedBed is Json
pub Record is Json
pub Records is Json

pub fn Records.new() -> Records { Records {} }

pub fn Records.of_field(self, id: Str) -> Record { @fields.get(id) else Record {} }

// The ids of the wild and daily fields that are begun or won, with the latest to change first.
pub fn Records.wild_fields(self) -> List<Text> {
  claim every id: Text {
    is_listed = is_wild_id(id) and (@of_field(id).beds.size > 0 or @of_field(id).is_won)
    result.count_of(id) == if is_listed { 1 } else { 0 }
  }

  claim every at in 1..result.size {
    @of_field(result[at - 1]).changed_at >= @of_field(result[at]).changed_at
  }

  var ids = List<Text>()
  for id, record in @fields {
    invariant every other: Text {
      is_listed = not _rest.has(other) and is_wild_id(other) and @of_field(other).is_begun_or_won()
      ids.count_of(other) == if is_listed { 1 } else { 0 }
    }

    if is_wild_id(id) and record.is_begun_or_won() { ids.push(id) }
  }

  // Fields from older saves all have the same time, and their ids keep them in a steady order.
  ids.sorted().sorted_by(id => -@of_field(id).changed_at)
}

fn Record.is_begun_or_won(self) -> Bool { not @beds.is_empty() or @is_won }

pub fn Records.set_warns(edit self, is_on: Bool) { @warns = is_on }

pub fn Records.keep_plan(edit self, game: Game, now_ms: Int) {
  spec id = game.entry.id
  spec was = old @of_field(id)
  spec planted = saved_beds(game.plan, game.entry.field)
  claim @of_field(id) == Record { ..was, beds: planted, changed_at: @of_field(id).changed_at }
  claim differs_only_in(id, old self, self)

  // A plan that has changed is the newest of all, even if the clock has been put back.
  claim if planted == was.beds {
    identical(self, old self)
  } else {
    every other: Text { old @of_field(other).changed_at < @of_field(id).changed_at }
  }

  beds = saved_beds(game.plan, game.entry.field)
  if beds == @of_field(game.entry.id).beds { return }
  var latest = 0
  for _, other in @fields { latest = max(latest, other.changed_at) }
  edit record = @fields.get_or_insert(game.entry.id, Record {})
  record.beds = beds
  record.changed_at = max(now_ms, latest + 1)
}

pub fn Records.record_hint(edit self, id: Str) {
  claim @of_field(id) == Record { ..old @of_field(id), has_had_hint: true }
  claim differs_only_in(id, old self, self)

  @fields.get_or_insert(id, Record {}).has_had_hint = true
}

// Returns false if the plan doesn't deserve it. A win without hints is kept, even if the player
// asks for one later.
pub fn Records.record_win(edit self, game: Game) -> Bool {
  spec id = game.entry.id
  spec was = old @of_field(id)
  claim result == is_healthy(game.plan, game.entry.field.ground)
  claim if not result { identical(self, old self) }
  claim if result {
    @of_field(id)
      == Record { ..was, is_won: true, is_won_unaided: was.is_won_unaided or not was.has_had_hint }
  }

  claim differs_only_in(id, old self, self)

  if not is_healthy(game.plan, game.entry.field.ground) { return false }
  edit record = @fields.get_or_insert(game.entry.id, Record {})
  record.is_won = true
  if not record.has_had_hint { record.is_won_unaided = true }
  true
}

// Whether `later` has a plan for this field that was saved after `earlier` was. A tab that still
// runs an older version saves no times, and a storage that's been emptied has no plan at all.
fn has_new_plan(id: Str, earlier: Records, later: Records) -> Bool {
  record = later.fields.get(id) else return false
  record.changed_at > earlier.of_field(id).changed_at or record.beds != earlier.of_field(id).beds
}

// The storage once held `base`. This tab has since made that into `mine` but couldn't save it, and
// other tabs have saved `theirs`. If both have changed a field's plan, the saved one wins.
pub fn merged(base: Records, mine: Records, theirs: Records) -> Records {
  claim every id: Text { is_merged(id, result, base, mine, theirs) }
  claim result.warns == if theirs.warns == base.warns { mine.warns } else { theirs.warns }

  // Another tab's plan is never lost, and nor is this tab's unless it has been replaced.
  claim every id, saved in theirs.fields {
    if saved.beds != base.of_field(id).beds { result.of_field(id).beds == saved.beds }
  }

  claim every id: Text {
    if theirs.of_field(id) == base.of_field(id) {
      result.of_field(id).beds == mine.of_field(id).beds
    }
  }

  var fields = copy mine.fields
  for id, saved in theirs.fields {
    own = mine.of_field(id)
    winner = if has_new_plan(id, base, theirs) { saved } else { own }
    fields[id] = Record {
      ..winner,
      has_had_hint: own.has_had_hint or saved.has_had_hint,
      is_won: own.is_won or saved.is_won,
      is_won_unaided: own.is_won_unaided or saved.is_won_unaided,
    }
  }

  Records { fields, warns: if theirs.warns == base.warns { mine.warns } else { theirs.warns } }
}

// A field has the hints, wins and stars of both tabs and no others, and the plan of one of them.
spec fn is_merged(id: Str, both: Records, base: Records, mine: Records, theirs: Records) -> Bool {
  (record, own, saved) = (both.of_field(id), mine.of_field(id), theirs.of_field(id))
  winner = if has_new_plan(id, base, theirs) { saved } else { own }
  record.beds == winner.beds
    and record.changed_at == winner.changed_at
    and record.has_had_hint == (own.has_had_hint or saved.has_had_hint)
    and record.is_won == (own.is_won or saved.is_won)
    and record.is_won_unaided == (own.is_won_unaided or saved.is_won_unaided)
}

// Whether a saved bed names this planting's bed and spot.
spec fn SavedBed.is_of(self, planting: Planting) -> Bool {
  planting.bed == @bed
    and planting.spot.handle.column == @column
    and planting.spot.handle.row == @row
    and planting.spot.turns == @turns
}

pub fn saved_beds(plan: Plan, field: Field) -> List<SavedBed> {
  claim every planting in plan.plantings {
    field.is_staked(planting.bed) or result.any(saved => saved.is_of(planting))
  }

  claim every saved in result { plan.plantings.any(planting => saved.is_of(planting)) }

  plan.plantings.filter(planting => not field.is_staked(planting.bed)).map(planting => SavedBed {
    bed: u8(planting.bed),
    column: u8(planting.spot.handle.column),
    row: u8(planting.spot.handle.row),
    turns: planting.spot.turns,
  })
}

// What was saved may have been edited by hand, so a bed that can't be planted is left in the shed.
pub fn restore(beds: [SavedBed], field: Field) -> Plan {
  claim field.allows(result)

  // It adds no bed that wasn't saved, and leaves one out only if it's unknown or has no room.
  claim every planting in result.plantings {
    field.start.plantings.has(planting) or beds.any(saved => saved.is_of(planting))
  }

  claim every saved in beds { is_planted_if_it_fits(saved, result, field) }

  var plan = copy field.start
  for at, saved in beds {
    // Planting only takes room away, so a bed that didn't fit in its turn never will.
    invariant every done in beds[..at] { is_planted_if_it_fits(done, plan, field) }

    if saved.bed >= field.beds.size { continue }
    spot = Spot { handle: Cell { column: saved.column, row: saved.row }, turns: saved.turns }
    planting = field.planting(saved.bed, spot)
    _ = plan.plant(planting)
    prove every other: Planting {
      if saved.is_of(other) and is_one_of(other, field.beds) { identical(other, planting) }
    }
  }

  plan
}

spec fn is_planted_if_it_fits(saved: SavedBed, plan: Plan, field: Field) -> Bool {
  every planting: Planting {
    if saved.is_of(planting) and is_one_of(planting, field.beds) {
      plan.has_bed(planting.bed) or not plan.has_room_for(planting.cells)
    }
  }
}

// Any plan that the page can hold comes back from storage with just the beds that it had, in place.
pub proof fn no_saved_bed_is_lost(plan: Plan, field: Field, beds: [SavedBed], restored: Plan) {
  require field.allows(plan)
  require identical(beds, saved_beds(plan, field)), identical(restored, restore(beds, field))
  claim every planting in restored.plantings { plan.plantings.has(planting) }
  claim every planting in plan.plantings { restored.plantings.has(planting) }

  // Whatever is restored was in the plan, so nothing else can have taken a saved bed's room.
  prove every planting in restored.plantings {
    every other in plan.plantings {
      if other.bed == planting.bed and other.spot == planting.spot { identical(other, planting) }
    }
  } by {
    a_spot_settles_a_planting(other, planting, field.beds)
  }

  prove every planting in plan.plantings { restored.plantings.has(planting) } by {
    the_rest_still_fit(plan, restored, planting)
  }
}
