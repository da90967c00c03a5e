// The remark is what the page has to say about the last thing that the player did. The shed shows
// it, but on a small screen that may be out of sight. Then it floats beside the field too, until
// the player does anything else.
import page

data Remark { text: Text, is_refusal: Bool }

// What can lie over the shed. Each marks its element, as in `data-cover={Cover.history.name}`.
pub type Cover = reasons | findings | history

var remark: Remark? = none
var is_out_of_sight = false

pub live is_floating = @is_out_of_sight and @remark is not none

pub fn say(text: Text, is_refusal: Bool = false) {
  @remark = Remark { text, is_refusal }
  keep_in_sight()
}

pub fn refuse(text: Text) { say(text, is_refusal: true) }

pub fn drop() { @remark = none }

action keep_in_sight() {
  restart if running

  await next_draw()
  @is_out_of_sight = not can_be_read_in_shed()

  // The key that led to the remark may not have reached the window yet.
  _ = await Window.next_frame()
  await Window.wait_for(["pointerdown", "keydown", "wheel"])
  @is_out_of_sight = false
}

fn can_be_read_in_shed() -> Bool {
  line = page.rect("#shed-remark") else return false
  (width, height) = Window.size()
  0.0 <= line.x
    and line.x + line.width <= F64(width)
    and 0.0 <= line.y
    and line.y + line.height <= F64(height)
    and not Cover.all.any(cover => page.rect("[data-cover={cover.name}]")?.overlaps(line) == true)
}

// `otherwise` fills the line while there's no remark.
pub view ShedRemark(otherwise: Str) {
  <p id="shed-remark" class.is-refusal={@remark?.is_refusal == true} role="status">
    {@remark?.text else otherwise}
  </p>
}

// A screen reader has already heard this from the shed.
pub view FloatingRemark() {
  if @is_floating and @remark is some(remark) {
    <p id="floating-remark" class="callout" class.is-refusal={remark.is_refusal} aria-hidden="true">
      {remark.text}
    </p>
  }
}
