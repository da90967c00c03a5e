import test_tabs { BrowserTab, css, open_tab }
import ./grid { Side, cells_of }
import ./outline { to_middle_of }

with test_tabs

// The patches that have a dot for water, in the small picture that's inside `place`.
fn wet_patches(tab: BrowserTab, place: Str, side: Side) -> Text {
  wet = cells_of(side).filter(cell => {
    tab.count(css("{place} .wet[transform='{to_middle_of(cell)}']")) > 0
  })

  wet.map(cell => cell.name()).join(" ")
}

test "a card marks the floods of every year, and a small plan only those of its own" {
  tab = open_tab("/?field=5")
  expect [1, 2, 3, 4].map(year => wet_patches(tab, "[role=tab]:nth-child({year})", 4))
    == ["", "C3 D3 D4", "", ""]
  tab.click("Fields")
  expect wet_patches(tab, ".field-card:nth-child(5)", 4) == "C3 D3 D4"
  expect wet_patches(tab, ".field-card:nth-child(7)", 5) == "C2 A3 B3 C3 A4"
}
