import test_tabs { BrowserTab, css, open_tab, wait }
import ./playing {
  bed, is_hand_empty, patch, picture, plant, plant_blighted, plant_healthy, play_to_end, shed_says,
}

with test_tabs

fn fields_won(tab: BrowserTab) -> List<Text> {
  tab.click("Fields")
  won = tab.texts(css("#won"))
  tab.click("Close")
  won
}

test "the address chooses the field, and its staked beds and water are drawn" {
  tab = open_tab("/?field=3")
  expect tab.texts(css(".intro h2")) == ["Rushy Bottom"]
  expect tab.count(css(".plan .bed")) == 1 and tab.count(css(".plan .crop-clover")) == 1
  expect tab.count(css(".water")) == 2
}

test "an address with no such field says so, and shows the first" {
  tab = open_tab("/?field=99")
  expect tab.is_visible("There's no such field.")
  expect tab.texts(css(".intro h2")) == ["Four Corners"]
}

test "a healthy plan wins once its seasons are played, and leads on to the next field" {
  tab = open_tab("/")
  plant_healthy(tab)
  expect fields_won(tab) == ["0 of 12 won"]
  tab.click("Play the seasons")
  wait(9s)
  expect tab.is_visible("Harvest home!")
  tab.click("Next field")
  expect tab.address() == "/?field=2" and not tab.is_visible("Harvest home!")
  expect fields_won(tab) == ["1 of 12 won"]
  tab.back()
  expect picture(tab) == "ccbb/ccbb/wwrr/wwrr"
  tab.visit("/")
  expect tab.texts(css(".intro h2")) == ["Crooked Furrows"]
}

test "the baskets count each crop's patches over four years" {
  tab = open_tab("/?field=2")
  plant(tab, 1, "A1")
  plant(tab, 2, "A3")
  plant(tab, 0, "C4", turns: 2)
  plant(tab, 4, "D3", turns: 1)
  play_to_end(tab)
  expect tab.texts(css(".baskets li")) == ["12 beans", "16 wheat", "12 roots", "24 clover"]
}

test "a failed harvest wins nothing" {
  tab = open_tab("/")
  plant_blighted(tab)
  play_to_end(tab)
  expect not tab.is_visible("Harvest home!") and fields_won(tab) == ["0 of 12 won"]
}

test "leaving a field stops its seasons, and the next isn't won by them" {
  tab = open_tab("/")
  plant_healthy(tab)
  tab.click("Play the seasons")
  wait(3s)
  tab.click("Fields")
  tab.click("3. Rushy Bottom")
  wait(20s)
  expect tab.texts(css("[aria-selected=true]")) == ["Year 1"] and tab.is_disabled("Undo")
  expect fields_won(tab) == ["0 of 12 won"]
}

test "going back to a smaller field empties the hand" {
  tab = open_tab("/")
  tab.click("Fields")
  tab.click("12. The Great Wheel")
  tab.click(bed(9))
  tab.back()
  expect is_hand_empty(tab) and picture(tab) == "cc../cc../..../...."
}

test "opening another field closes the history, and drops the remark" {
  tab = open_tab("/")
  for _ in 0..2 { tab.click(patch("A1")) }
  expect tab.is_visible("Patch A1")
    and shed_says(tab) == "That bed is staked down, and can't be moved."
  tab.click("Fields")
  tab.click("2. Crooked Furrows")
  expect tab.count(css(".steps")) == 0
  expect shed_says(tab) == "Drag a bed onto the field, or choose a bed and then a patch."
}

test "a wild field's address gives a friend the same field" {
  tab = open_tab("/")
  tab.click("Fields")
  tab.click("5 × 5")
  friend = open_tab(tab.address(), browser: "friend")
  expect tab.count(css(".patch")) == 25 and friend.screen() == tab.screen()
}

test "today's field goes by the date" {
  tab = open_tab("/")
  tab.click("Fields")
  tab.click("Today's field")
  expect tab.address() == "/?field=wild-6-20270301"
}

test "someone who stays to look can still go on" {
  tab = open_tab("/")
  plant_healthy(tab)
  expect not tab.is_visible("On to the next field")
  play_to_end(tab)
  tab.click("Stay and look")
  tab.click("On to the next field")
  expect tab.address() == "/?field=2"
}

test "the list of fields pictures each plan as it was left" {
  tab = open_tab("/")
  plant(tab, 1, "A3")
  tab.click("Fields")
  expect tab.count(css(".field-card:first-child .crop-wheat")) == 1
  expect tab.count(css(".field-card:nth-child(2) .crop-wheat")) == 0
}

test "after the last field comes a wild one" {
  tab = open_tab("/?field=12")
  while tab.is_disabled("Play the seasons") { tab.click("Hint") }
  play_to_end(tab)
  tab.click("Next field")
  expect tab.address().starts_with("/?field=wild-7-")
}

test "the eleventh field leads on to the last" {
  tab = open_tab("/?field=11")
  while tab.is_disabled("Play the seasons") { tab.click("Hint") }
  play_to_end(tab)
  tab.click("Next field")
  expect tab.address() == "/?field=12"
}
