// What's kept in the browser about each field, and how a plan is rebuilt from it.
import json { Json }
import ./beds { Spot }
import ./field { Field }
import ./grid { Cell, Turns }
import ./plan { Plan }

pub data SavedBed { bed: u8, column: u8, row: u8, turns: Turns }

pub data Record {
  beds: List<SavedBed> = [],
  has_had_hint: Bool = false,
  is_won: Bool = false,
  is_won_unaided: Bool = false,
}

// A field's record is under its id.
pub data Records { fields: Map<Text, Record> = Map(), warns: Bool = true }

pub SavedBed is Json
pub Record is Json
pub Records is Json

pub fn Records.of_field(self, id: Str) -> Record { @fields.get(id) else Record {} }

// A win without hints is kept, even if the player asks for one later.
pub fn Record.win(edit self) {
  claim @is_won and @is_won_unaided == (old @is_won_unaided or not old @has_had_hint)

  @is_won = true
  if not @has_had_hint { @is_won_unaided = true }
}

pub fn saved_beds(plan: Plan, field: Field) -> List<SavedBed> {
  plan.plantings.filter(planting => not field.is_staked(planting.bed)).map(planting => SavedBed {
    bed: u8(planting.bed),
    column: u8(planting.spot.handle.column),
    row: u8(planting.spot.handle.row),
    turns: planting.spot.turns,
  })
}

// What was saved may have been edited by hand, so a bed that can't be planted is left in the shed.
pub fn restore(beds: [SavedBed], field: Field) -> Plan {
  claim result.side == field.start.side
  claim every staked in field.start.plantings { result.plantings.has(staked) }
  claim field.allows(result)

  var plan = copy field.start
  for saved in beds {
    if saved.bed >= field.beds.size { continue }
    spot = Spot { handle: Cell { column: saved.column, row: saved.row }, turns: saved.turns }
    _ = plan.plant(field.planting(saved.bed, spot))
  }

  plan
}
