import test_tabs { css }
import ./helpers { open_game }

with test_tabs

test "dragging the sun sets the day" {
  tab = open_game()
  box = tab.bounding_box(css("#stage"))
  tab.point_at(css("#stage"), box.width / 2.0, 50.0)
  tab.pointer_down()
  tab.point_at(css("#stage"), box.width * 0.95, 50.0)
  tab.pointer_up()
  expect tab.value("When to harvest") == "30"
  tab.point_at(css("#stage"), 10.0, 50.0)
  expect tab.value("When to harvest") == "30"
}
