import test_tabs { css, open_tab, wait }
import ./playing { beans, bed, marked, patch, plant, roots, wheat }

with test_tabs

test "a bed in hand crosses out the soil where its crop would fail" {
  tab = open_tab("/")
  tab.click(bed(beans))
  expect marked(tab, "cross") == "A3 B3 A4 B4"
  tab.click("Year 2")
  wait(1s)
  expect marked(tab, "cross") == "A1 B1 A2 B2"
  tab.click(bed(wheat))
  expect marked(tab, "cross") == ""
}

test "an aimed bed shows where it will be in each other year" {
  tab = open_tab("/")
  tab.click(bed(roots))
  tab.hover(patch("C1"))
  expect tab.texts(css(".visit text")) == ["Year 2", "Year 3", "Year 4"]
  for i, corner in ["D4", "A4", "A1"] {
    visit = tab.bounding_boxes(css(".visit .line"))[i]
    expect visit.overlaps(tab.bounding_box(patch(corner)))
  }
}

test "the rule card shows what each crop may follow, and only this field's water" {
  tab = open_tab("/?field=3")
  expect tab.texts(css(".rules strong"))
    == ["Bean blight", "Hungry wheat", "Wireworm", "Easy clover", "Marsh rot"]
  expect tab.count(css(".rules li:first-child .detail :is(.crop-wheat, .crop-roots)")) == 2
  expect tab.count(css(".rules .detail svg")) == 6
  expect tab.texts(css(".rules .detail"))[3] == "grows after any crop"
  tab.visit("/?field=5")
  expect tab.texts(css(".rules strong"))[4..] == ["Flood water"]
}

test "a bed that's picked up again isn't crossed out by its own old place" {
  tab = open_tab("/")
  plant(tab, beans, "C3")
  tab.click(bed(beans))
  expect marked(tab, "cross") == "A3 B3 A4 B4"
}
