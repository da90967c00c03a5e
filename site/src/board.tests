import test_tabs { BoundingBox, BrowserTab, css, wait }
import ./playing { bed, open_still, patch, plant, shed_says }

with test_tabs

// The patch of a 4 by 4 field that the middle of each match is drawn on, in alphabetical order.
fn patches_under(tab: BrowserTab, selector: Str) -> Text {
  soil = tab.bounding_box(css("#soil"))
  tab.bounding_boxes(css(selector)).map(box => patch_under(box, soil)).sorted().join(" ")
}

fn patch_under(box: BoundingBox, soil: BoundingBox) -> Text {
  column = ((box.x + box.width / 2.0 - soil.x) * 4.0 / soil.width).floor().to_int_clamped(0, 3)
  row = ((box.y + box.height / 2.0 - soil.y) * 4.0 / soil.height).floor().to_int_clamped(0, 3)
  "{"ABCD"[column..column + 1]}{row + 1}"
}

test "the fence's letters and numbers line up with the patches that they name" {
  tab = open_still("/")
  expect tab.texts(css(".letters span, .numbers span")).join("") == "ABCD1234"
  expect patches_under(tab, ".letters span, .numbers span") == "A1 A1 A2 A3 A4 B1 C1 D1"
  expect patches_under(tab, "#patch-C2") == "C2"
}

test "the water stays where it is while the beds turn" {
  tab = open_still("/?field=3")
  expect patches_under(tab, ".water") == "B2 C2"
  expect patches_under(tab, ".plant") == "A3 B2 B3"
  tab.click("Year 2")
  expect patches_under(tab, ".water") == "B2 C2"
  expect patches_under(tab, ".plant") == "B1 B2 C2"
}

test "in a later year, an aimed bed and its marks are drawn on the right soil" {
  tab = open_still("/?field=2")
  tab.click("Year 2")
  wait(1s)
  tab.click(bed(0))
  tab.hover(patch("A1"))
  expect patches_under(tab, ".aimed g[transform^=translate]") == "A1 A2 B1"
  expect tab.texts(css(".visit text")) == ["Year 1", "Year 3", "Year 4"]
  expect patches_under(tab, ".visit .tag") == "A4 D1 D4"
  expect patches_under(tab, ".cross") == "C1 C2 D1"
}

test "the plants that wilt are those on the patches that fail" {
  tab = open_still("/?field=5")
  plant(tab, 2, "C1")
  tab.click(css(".year-name", text: "Year 2"))
  wait(1s)
  expect patches_under(tab, ".loss") == "C3 D3 D4"
  expect patches_under(tab, ".is-lost .blight") == "C3 D3 D4"
}

test "the shed shows which way the bed in hand is facing" {
  tab = open_still("/?field=2")
  tab.click(bed(4))
  flat = tab.bounding_box(css("#bed-4 .bed-edge"))
  tab.click("Turn bed")
  upright = tab.bounding_box(css("#bed-4 .bed-edge"))
  expect flat.width > flat.height and upright.width < upright.height
}

// Clicks the middle of one of the squares of earth, wherever that's drawn.
fn click_as_drawn(tab: BrowserTab, number: Int) {
  (soil, earth) = (tab.bounding_box(css("#soil")), tab.bounding_boxes(css(".earth"))[number])
  (x, y) = (earth.x + earth.width / 2.0 - soil.x, earth.y + earth.height / 2.0 - soil.y)
  tab.point_at(css("#soil"), x, y)
  tab.pointer_down()
  tab.pointer_up()
}

test "in a small window, a click on the drawn A7 chooses A7" {
  set_time_limit(120s)
  (width, height) = each((455, 217), (341, 162))
  tab = open_still("/?field=12")
  tab.resize(width, height)
  tab.click(css(".place:first-child"))
  click_as_drawn(tab, 6 * 7)
  expect shed_says(tab) == "There's no room at A7. Turn the bed, or try another patch."
  drawing = tab.bounding_box(css("#soil > svg"))
  expect drawing.width >= 168.0 and drawing.width == drawing.height
}

fn is_near(a: F64, b: F64) -> Bool { (a - b).abs() < 1.0 }

fn middle(box: BoundingBox) -> (F64, F64) { (box.x + box.width / 2.0, box.y + box.height / 2.0) }

fn check_shape(tab: BrowserTab, side: Int) {
  (fence, drawing) = (tab.bounding_box(css("#fence")), tab.bounding_box(css("#soil > svg")))
  expect is_near(drawing.width, drawing.height) and is_near(fence.width, fence.height)
  expect drawing == tab.bounding_box(css("#soil")) and drawing.width > fence.width * 0.7
  expect fence.x >= 0.0 and not fence.overlaps(tab.bounding_box(css(".shed-place")))
  expect not tab.bounding_box(css(".caption")).overlaps(drawing)

  letters = tab.bounding_boxes(css(".letters span"))
  numbers = tab.bounding_boxes(css(".numbers span"))
  buttons = tab.bounding_boxes(css(".patch"))
  for i, earth in tab.bounding_boxes(css(".earth")) {
    (x, y) = middle(earth)
    expect is_near(middle(letters[i % side]).0, x) and is_near(middle(numbers[i / side]).1, y)
    expect is_near(middle(buttons[i]).0, x) and is_near(middle(buttons[i]).1, y)
    expect buttons[i].width >= 24.0
  }
}

// The sizes include those on either side of each change of layout.
test "in any window, the field is square and lined up, and each patch is big enough to choose" {
  set_time_limit(120s)
  (field, side) = each((1, 4), (12, 7))
  tab = open_still("/?field={field}")
  for width in [180, 273, 341, 528, 529, 704, 705, 1056, 1057] {
    for height in [100, 162, 217, 320, 448, 449, 800] {
      tab.resize(width, height)
      check_shape(tab, side)
    }
  }
}
