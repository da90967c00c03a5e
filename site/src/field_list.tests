import test_tabs { BrowserTab, css, open_tab }
import ./grid { Side, Year, cells_of }
import ./outline { to_middle_of }

with test_tabs

// The patches that have a dot for water, in the small picture that's inside `place`.
fn wet_patches(tab: BrowserTab, place: Str, side: Side) -> Text {
  wet = cells_of(side).filter(cell => {
    tab.count(css("{place} .wet[transform='{to_middle_of(cell)}']")) > 0
  })

  wet.map(cell => cell.name()).join(" ")
}

test "a card marks the floods of every year, and a small plan only those of its own" {
  tab = open_tab("/?field=5")
  expect [1, 2, 3, 4].map(year => wet_patches(tab, "[role=tab]:nth-child({year})", 4))
    == ["", "C3 D3 D4", "", ""]
  tab.click("Fields")
  expect wet_patches(tab, ".field-card:nth-child(5)", 4) == "C3 D3 D4"
  expect wet_patches(tab, ".field-card:nth-child(7)", 5) == "C2 A3 B3 C3 A4"
}

test "every card marks just the patches that are wet in some year" {
  tab = open_tab("/")
  tab.click("Fields")
  for number in 1..=chapters.size {
    field = (almanac.chapter(number) else panic("there's such a field")).field
    wet = cells_of(field.side()).filter(cell => {
      Year.all.any(year => field.ground.wetness(cell, year) != :dry)
    })

    expect wet_patches(tab, ".field-card:nth-child({number})", field.side())
      == wet.map(cell => cell.name()).join(" ")
  }
}
