import test_tabs { css, open_tab, wait }

with test_tabs

test "dragging the sun sets the day" {
  tab = open_tab("/")
  tab.set_frame_rate(4)
  box = tab.bounding_box(css("#stage"))
  tab.point_at(css("#stage"), box.width / 2.0, 50.0)
  tab.pointer_down()
  tab.point_at(css("#stage"), box.width * 0.95, 50.0)
  tab.pointer_up()
  expect tab.value("Day of the harvest") == "30"
  tab.point_at(css("#stage"), 10.0, 50.0)
  expect tab.value("Day of the harvest") == "30"
}
