// The page as a whole. Each other page test is in a file that's named for its subject, and every
// test with a second window, real or acted out, is in two_windows/.
import test_tabs { open_tab }

with test_tabs

test "the page survives random use" {
  set_time_limit(120s)
  tab = open_tab("/")
  tab.set_frame_rate(4)
  tab.run_random_steps(60)
}
