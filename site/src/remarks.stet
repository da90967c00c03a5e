// The shed has what the page says of a move, but on a small screen it may be out of sight. Then the
// words float beside the field too, until the player does anything else.
import page
import ./hand

var is_out_of_sight = false

pub live floated = if @is_out_of_sight { hand.remark } else { none }

pub action keep_in_sight() {
  restart if running

  await next_draw()
  @is_out_of_sight = not can_see_advice()

  // The key that led to the remark may not have reached the window yet.
  _ = await Window.next_frame()
  await Window.wait_for(["pointerdown", "keydown", "wheel"])
  @is_out_of_sight = false
}

// Each of these can lie over the shed.
const covers = ["#reasons", ".has-choice", ".history-place.is-open"]

fn can_see_advice() -> Bool {
  advice = page.rect(".advice") else return false
  (width, height) = Window.size()
  0.0 <= advice.x
    and advice.x + advice.width <= F64(width)
    and 0.0 <= advice.y
    and advice.y + advice.height <= F64(height)
    and not covers.any(cover => page.rect(cover)?.overlaps(advice) == true)
}
