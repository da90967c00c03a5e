// What the page says of a move can be read on a phone, wherever that's been scrolled to.
import test_tabs { BrowserTab, css }
import ./playing { drag_over, mistake, open_with, patch }

with test_tabs

const full_plan = ["wheat C1 D1 C2 D2", "beans C3 D3 C4 D4", "roots A3 B3 A4 B4"]

// Whether these words are wholly on the screen somewhere, with nothing floating over them.
fn can_read(tab: BrowserTab, words: Str, width: Int, height: Int) -> Bool {
  reasons = if tab.count(css("#reasons")) > 0 { tab.bounding_box(css("#reasons")) } else { none }
  tab.bounding_boxes(css("p", text: words)).any(box => {
    0.0 <= box.x
      and box.x + box.width <= F64(width)
      and 0.0 <= box.y
      and box.y + box.height <= F64(height)
      and reasons?.overlaps(box) != true
  })
}

test "on a sideways phone, a move that's made from the report is answered on the screen" {
  set_time_limit(120s)
  (width, height) = each((844, 390), (740, 340))
  (grip, words) = each(
    ("A3", "To make room, the wheat at C1 and the beans at C3 went to the shed."),
    ("B4", "There's no room at C2. Turn the bed, or try another patch."),
  )

  tab = open_with(1, full_plan)
  tab.resize(width, height)
  tab.click(mistake(1))
  field = tab.bounding_box(css("#soil"))
  drag_over(tab, patch(grip), patch("C2"))
  tab.pointer_up()
  expect can_read(tab, words, width, height) and tab.bounding_box(css("#soil")) == field
}
