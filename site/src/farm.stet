// The field that's open, the player's plan for it, and all that's saved.
import storage
import extra/undo
import ./almanac { Entry }
import ./drag
import ./hand
import ./harvest { is_healthy }
import ./plan { Plan }
import ./reaping
import ./records { Record, Records, restore, saved_beds }
import ./seasons

live saved = storage.slot("turning-field", Records {}, on.outside_change: follow_other_tab())

pub var entry: Entry = almanac.chapter(1) else panic("there's a first field")
pub var plan: Plan = @entry.field.start
var history = undo.History<Plan>.new()

pub live field = @entry.field
pub live side = @field.side()
pub live records = @saved.value
pub live record = @records.of_field(@entry.id)
pub live can_undo = @history.can_undo()
pub live can_redo = @history.can_redo()

// Whether failures are shown while the plan is being made, or only once their year is harvested.
pub live warns = @saved.value.warns

// The beds that the player has to place, which is all of them but the staked ones.
pub live loose_beds =
  List.filled_by(@field.beds.size, bed => bed).filter(bed => not @field.is_staked(bed))

// Returns false if there's no such field.
pub fn open(id: Str) -> Bool {
  @entry = almanac.find(id) else return false
  load_plan()
  seasons.start_over()
  true
}

fn load_plan() {
  @plan = restore(@record.beds, @field)
  @history.clear()
  drag.forget()
  hand.start_over()
  reaping.forget()
}

fn follow_other_tab() {
  if restore(@record.beds, @field) != @plan { load_plan() }
}

pub fn change_plan(next: Plan) {
  @history.change(edit @plan, plan => plan = copy next)
  settle()
}

pub fn clear() { change_plan(copy @field.start) }

pub fn undo_change() {
  if @history.undo(edit @plan) { settle() }
}

pub fn redo_change() {
  if @history.redo(edit @plan) { settle() }
}

// Brings everything else into line with a plan that has just changed.
fn settle() {
  hand.let_go()
  reaping.forget()
  (id, beds) = (copy @entry.id, saved_beds(@plan, @field))
  @saved.change(it => it.fields.get_or_insert(id, Record {}).beds = copy beds)
}

// Returns false if the plan doesn't deserve it.
pub fn record_win() -> Bool {
  if not is_healthy(@plan, @field.ground) { return false }
  id = copy @entry.id
  @saved.change(it => it.fields.get_or_insert(id, Record {}).win())
  true
}

pub fn record_hint() {
  id = copy @entry.id
  @saved.change(it => it.fields.get_or_insert(id, Record {}).has_had_hint = true)
}

pub fn set_warns(is_on: Bool) { @saved.change(it => it.warns = is_on) }
