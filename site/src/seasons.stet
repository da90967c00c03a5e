// Which year the field is showing.
import ./grid { Year }

// How long the plan takes to turn. board.css has the same time.
pub const turning_time = 900ms

pub var year = Year.first

// Every quarter turn so far. It goes on past a full circle, so that the drawing turns on from the
// fourth year to the first, and doesn't spin back.
pub var quarters_turned = 0

pub live is_turning = lift_plan.running

// Turns the plan to a year by the shorter way.
pub fn show(wanted: Year) {
  if wanted == @year { return }
  forward = (wanted.turns - @year.turns).floor_mod(4)
  @quarters_turned += if forward == 3 { -1 } else { forward }
  @year = wanted
  lift_plan()
}

action lift_plan() {
  restart if running

  await sleep(turning_time)
}

// Goes back to the first year, for a field that has just been opened.
pub fn start_over() {
  lift_plan.stop()
  @year = :first
  @quarters_turned = 0
}
