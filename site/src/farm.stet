// The field that's open, and the player's plan for it.
import extra/undo
import ./almanac { Entry }
import ./game { Game }
import ./hand
import ./pointing
import ./reaping
import ./records { restore }
import ./saves
import ./seasons
import ./spotlight

pub var game: Game = first_game()
var history = undo.History<Game>.new()

pub live entry = @game.entry
pub live plan = @game.plan
pub live field = @entry.field
pub live side = @field.side()
pub live records = saves.records
pub live record = @records.of_field(@entry.id)
pub live can_undo = @history.can_undo()
pub live can_redo = @history.can_redo()

// Whether failures are shown while the plan is being made, or only once their year is harvested.
pub live warns = @records.warns

// The beds that the player has to place, which is all of them but the staked ones.
pub live loose_beds =
  List.filled_by(@field.beds.size, bed => bed).filter(bed => not @field.is_staked(bed))

// The plan that's on the screen is the one that's saved, or will be once there's room.
tested claim @plan == restore(@record.beds, @field)

fn first_game() -> Game {
  first = almanac.chapter(1) else panic("there's a first field")
  Game(first, first.field.start)
}

// Returns false if there's no such field.
pub fn open(id: Str) -> Bool {
  load_game(almanac.find(id) else return false)
  seasons.start_over()
  true
}

fn load_game(found: Entry) {
  @game = Game(found, restore(@records.of_field(found.id).beds, found.field))
  @history.clear()
  pointing.start_over()
  hand.start_over()
  reaping.forget()
  spotlight.let_go()
}

pub fn follow_other_tab() {
  if restore(@record.beds, @field) != @plan { load_game(copy @entry.value) }
}

// News of another tab's save can come late, so this asks for it. Returns false if the plan has been
// replaced, and then whatever the player meant for the old one has to be dropped.
pub fn catch_up() -> Bool {
  seen = copy @plan
  saves.read_again()
  @plan == seen
}

pub fn change_plan(next: Game) {
  if not catch_up() { return }
  @history.change(edit @game, game => game = copy next)
  settle()
}

pub fn clear() { change_plan(@game.cleared()) }

pub fn undo_change() {
  if catch_up() and @history.undo(edit @game) { settle() }
}

pub fn redo_change() {
  if catch_up() and @history.redo(edit @game) { settle() }
}

// Brings everything else into line with a plan that has just changed.
fn settle() {
  hand.let_go()
  reaping.forget()
  spotlight.let_go()
  (changed, now) = (copy @game, Clock.now())
  saves.change(it => it.keep_plan(changed, now.ms()))
}

// Returns false if the plan doesn't deserve it, or another tab has replaced it.
pub fn record_win() -> Bool {
  if not catch_up() { return false }
  played = copy @game
  saves.change(it => it.record_win(played))
}

pub fn record_hint() {
  id = copy @entry.id
  saves.change(it => it.record_hint(id))
}

pub fn set_warns(is_on: Bool) { saves.change(it => it.set_warns(is_on)) }
