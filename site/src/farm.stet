// The field that's open, and the player's plan for it.
import ./almanac { Entry }
import ./drag
import ./hand
import ./plan { Plan }
import ./reaping
import ./seasons

pub var entry: Entry = almanac.chapter(1) else panic("there's a first field")
pub var plan: Plan = @entry.field.start

pub live field = @entry.field
pub live side = @field.side()

// The beds that the player has to place, which is all of them but the staked ones.
pub live loose_beds =
  List.filled_by(@field.beds.size, bed => bed).filter(bed => not @field.is_staked(bed))

// Returns false if there's no such field.
pub fn open(id: Str) -> Bool {
  @entry = almanac.find(id) else return false
  @plan = @entry.field.start
  drag.forget()
  hand.start_over()
  reaping.forget()
  seasons.start_over()
  true
}

pub fn change_plan(next: Plan) {
  hand.let_go()
  reaping.forget()
  @plan = next
}
