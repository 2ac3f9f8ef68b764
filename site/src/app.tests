import test_tabs { open_tab, role, wait }

with test_tabs

test "the reef is under blue water" {
  tab = open_tab("/")
  wait(100ms)
  water = tab.color_at(role(:img, "The reef"), 20.0, 20.0)
  expect water.b > water.r + 80
}
