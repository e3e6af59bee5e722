import test_tabs { open_tab, role }

with test_tabs

test "the page shows the desert" {
  tab = open_tab("/")
  expect tab.is_visible(role(:img, "A row of giant dominoes across a desert"))
}
