import test_tabs { css, open_tab }
import ./chapters { chapters }
import ./harvest { is_healthy }
import ./outline { outline }
import ./playing { patch, plant_healthy }
import ./solver

expect is_healthy(example.start, example.ground)

test "the help follows one patch through a healthy plan, and lists the keys" with test_tabs {
  tab = open_tab("/")
  tab.click("How to play")
  expect tab.texts(css(".example li"))
    == ["Year 1: beans", "Year 2: wheat", "Year 3: clover", "Year 4: wheat"]
  expect tab.is_visible("Take the next bed")
  tab.click("Back to the field")
  expect tab.count(css("dialog")) == 0
}

test "the help says where to find the reasons" with test_tabs {
  tab = open_tab("/")
  tab.click("How to play")
  for words in ["Point at a cross", "lists your mistakes", "Hints say why"] {
    expect tab.has_text(css("dialog"), words)
  }
}

test "the help says that a bed can be planted over others" with test_tabs {
  tab = open_tab("/")
  tab.click("How to play")
  expect tab.has_text(css("dialog"), "If a bed has no room, plant it anyway.")
}

test "the example isn't the first field's answer" with test_tabs {
  tab = open_tab("/")
  plant_healthy(tab)
  tab.click("How to play")

  // These are the patches whose beds come to the top left, year by year.
  crops = ["A1", "A3", "C3", "C1"].map(name => "{tab.name_of(patch(name))[4..5]}")
  expect tab.texts(css(".example li")).map(caption => "{caption[8..9]}") != crops
}

test "none of the example's four pictures is an answer to any of the twelve" with test_tabs {
  tab = open_tab("/")
  tab.click("How to play")
  for chapter in chapters {
    puzzle = Field.drawn(chapter.picture)
    for answer in solver.endings(puzzle.start, puzzle, 100) {
      beds = answer.map(bed => ".crop-{bed.crop.name} .bed-top[d='{outline(bed.cells, 4)}']")
      for year in Year.all {
        expect beds.any(bed => tab.count(css(".example li:nth-child({year.number}) {bed}")) == 0)
      }
    }
  }
}

// At some of these widths, one caption fits on a line while the others take two.
test "on a phone, the example's four plans are square" with test_tabs {
  tab = open_tab("/")
  tab.click("How to play")
  for width in 320..=400 by 20 {
    tab.resize(width, 700)
    expect tab.bounding_boxes(css(".example .thumbnail")).all(box => box.width == box.height)
  }
}
