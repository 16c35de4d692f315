import test_tabs { open_tab, role, wait }

with test_tabs

test "the ice is drawn over a darker sea" {
  tab = open_tab("/")
  tab.resize(1040, 600)
  wait(100ms)
  ice = role(:img, "The ice")
  expect tab.color_at(ice, 300.0, 100.0).b > tab.color_at(ice, 300.0, 460.0).b + 50
}
