// Turning and spinning the spiral.
import test_tabs { css, open_tab }
import ./helpers { spiral_colors }

with test_tabs

test "a drag turns the shell, until it's let go" {
  tab = open_tab("/")
  at_first = spiral_colors(tab)
  tab.point_at(css(".turntable"), 250.0, 300.0)
  tab.pointer_down()
  tab.point_at(css(".turntable"), 330.0, 300.0)
  tab.pointer_up()
  turned = spiral_colors(tab)
  tab.point_at(css(".turntable"), 100.0, 400.0)
  expect turned != at_first and spiral_colors(tab) == turned
}

test "one arrow key undoes the turn of its opposite" {
  tab = open_tab("/")
  at_first = spiral_colors(tab)
  tab.press_in(css(".turntable"), "left")
  expect spiral_colors(tab) != at_first
  tab.press("right")
  expect spiral_colors(tab) == at_first
}

test "the shell spins until it's reset" {
  tab = open_tab("/")
  tab.set_frame_rate(10)
  at_first = spiral_colors(tab)
  tab.click("Spin")
  expect spiral_colors(tab) != at_first
  tab.click("Reset")
  expect spiral_colors(tab) == at_first and not tab.is_visible("Reset")
}

test "a touch that's interrupted doesn't keep hold of the shell" {
  tab = open_tab("/")
  tab.set_frame_rate(10)
  tab.click("Spin")
  tab.finger_down(css(".turntable"), 250.0, 300.0)
  held = spiral_colors(tab)
  expect spiral_colors(tab) == held
  tab.cancel_touch()
  expect spiral_colors(tab) != held
}
