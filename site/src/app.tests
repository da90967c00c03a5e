import test_tabs { css, open_tab }

with test_tabs

test "the address chooses the field, and its staked beds and water are drawn" {
  tab = open_tab("/?field=3")
  expect tab.texts(css(".intro h2")) == ["Rushy Bottom"]
  expect tab.count(css(".plan .bed")) == 1 and tab.count(css(".plan .crop-clover")) == 1
  expect tab.count(css(".water")) == 2
}

test "an address with no such field says so, and shows the first" {
  tab = open_tab("/?field=99")
  expect tab.is_visible("There's no such field.")
  expect tab.texts(css(".intro h2")) == ["Four Corners"]
}
