import test_tabs
import ./page_tests/helpers { open_game }

with test_tabs

test "nothing breaks under random clicks and keys" {
  set_time_limit(120s)
  open_game().run_random_steps(40)
}
