import test_tabs { css, open_tab, wait }
import ./playing {
  bed, marked, mistake, open_with, patch, plant, plant_blighted, plant_healthy, play_to_end,
  shed_says, summary,
}
import ./sample_games { wheat }

with test_tabs

test "the seasons can't be played while any soil is bare" {
  tab = open_tab("/")
  tab.press("p")
  expect tab.is_disabled("Play the seasons")
  expect summary(tab) == "Nothing that's planted breaks a rule."
  plant_healthy(tab)
  expect tab.is_enabled("Play the seasons")
  tab.click(bed(wheat))
  expect tab.is_disabled("Play the seasons")
}

test "the seasons play one at a time, and come back round to the first" {
  tab = open_tab("/")
  plant_blighted(tab)
  tab.click("Play the seasons")
  wait(100ms)
  for i, wilted in ["A3 B3 A4 B4", "A1 B1 A2 B2", "C1 D1 C2 D2", "C3 D3 C4 D4"] {
    expect tab.texts(css("[aria-selected=true] .year-name")) == ["Year {i + 1}"]
    expect summary(tab) == "{4 * (i + 1)} of {16 * (i + 1)} harvests failed so far."
    expect marked(tab, "loss") == wilted
    expect tab.count(css(".crop-beans .is-lost")) == 4 and tab.count(css(".is-lost")) == 4
    wait(2100ms)
  }

  expect tab.texts(css(".caption")) == ["Year 1 · the plan as it's drawn"]
  expect summary(tab) == "16 of 64 harvests failed."
}

test "a failure names its patch, its years and its rule, and a click shows it" {
  tab = open_tab("/")
  plant_blighted(tab)
  play_to_end(tab)
  expect shed_says(tab) == "Some harvests failed. Move a bed or two, and try again."
  expect tab.name_of(patch("A3")) == "A3: beans, harvest fails"
  tab.click(mistake(1))
  rows = tab.texts(css(".failures li"))
  expect rows.size == 16
  expect rows[0] == "A3, year 4 → year 1 Bean blight: beans after clover"
  expect rows[15] == "D4, year 3 → year 4 Bean blight: beans after clover"
  tab.click(css(".failures li:last-child button"))
  expect tab.count(css("#patch-D4.is-chosen")) == 1
  expect tab.texts(css("[aria-selected=true] .year-name")) == ["Year 4"]
}

test "a flood's losses are counted against its year alone" {
  tab = open_tab("/?field=5")
  plant(tab, 2, "C1")
  expect summary(tab) == "3 harvests would fail."
  tab.click(mistake(1))
  expect tab.texts(css(".failures li"))[0] == "C3, year 2 Flood water: wheat in a flood"
  expect tab.count(css(".outcome")) == 1
  expect tab.texts(css("[role=tab]:nth-child(2) .outcome")) == ["3 lost"]
}

test "with warnings off, nothing is given away until the harvest" {
  tab = open_tab("/")
  tab.click("Warn me")
  tab.click(bed(0))
  expect marked(tab, "cross") == ""
  tab.press("escape")
  plant_blighted(tab)
  expect summary(tab) == "You'll find out when you play the seasons."
  expect tab.count(css(".loss, .is-lost, .outcome, .mistakes, .failures")) == 0
  play_to_end(tab)
  expect summary(tab) == "16 of 64 harvests failed."
}

test "picking up a bed stops the seasons and throws their result away" {
  tab = open_tab("/")
  plant_healthy(tab)
  tab.click("Play the seasons")
  wait(3s)
  expect summary(tab) == "All 32 harvests came in so far."
  tab.click(bed(wheat))
  wait(20s)
  expect summary(tab) == "Nothing that's planted breaks a rule."
  expect tab.texts(css("[aria-selected=true]")) == ["Year 2"]
}

test "a harvest that breaks two rules is listed twice and counted once" {
  tab = open_tab("/?field=3")

  // The roots at C3 and C4 follow clover every year, and those at C3 reach the marsh twice.
  plant(tab, 2, "C3")
  expect tab.count(css(".mistake")) == 2
  for number, rows in [8, 2] {
    tab.click(mistake(number + 1))
    expect tab.count(css(".failures li")) == rows
  }

  expect summary(tab) == "8 harvests would fail."
}

test "a year is ticked as healthy only once it has been harvested" {
  tab = open_tab("/")
  plant_healthy(tab)
  tab.click("Play the seasons")
  wait(3s)
  expect tab.texts(css("[role=tab]")) == ["Year 1 healthy", "Year 2 healthy", "Year 3", "Year 4"]
}

test "Y skips to the end of the seasons, wins the field and goes on to the next year" {
  tab = open_with(1, ["wheat A3 B3 A4 B4", "roots C3 D3 C4 D4", "beans C1 D1 C2 D2"])
  tab.click("Play the seasons")
  tab.press("y")
  expect tab.is_visible("Harvest home!")
  expect tab.texts(css(".baskets li")) == ["16 beans", "16 wheat", "16 roots", "16 clover"]
  expect summary(tab) == "All 64 harvests came in."
  expect tab.texts(css(".caption")) == ["Year 2 · a quarter turn clockwise"]
}
