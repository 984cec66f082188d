import test_tabs { css, open_tab }

with test_tabs

test "the page opens on a curve with its roots" {
  tab = open_tab("/")
  expect tab.texts(css(".hero .root-pin")) == ["A", "B", "C"]
}
