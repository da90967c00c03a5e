import test_tabs { css, open_tab }

with test_tabs

test "the rule card shows what each crop may follow, and only this field's water" {
  tab = open_tab("/?field=3")
  expect tab.texts(css(".rules strong"))
    == ["Bean blight", "Hungry wheat", "Wireworm", "Easy clover", "Marsh rot"]
  expect tab.count(css(".rules li:first-child .detail :is(.crop-wheat, .crop-roots)")) == 2
  expect tab.count(css(".rules .detail svg")) == 6
  expect tab.texts(css(".rules .detail"))[3] == "grows after any crop"
  tab.visit("/?field=5")
  expect tab.texts(css(".rules strong"))[4..] == ["Flood water"]
}
