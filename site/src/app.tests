// The whole page at once. The tests of each feature are in page_tests/.
import test_tabs

import ./page_tests/helpers/opening { open_two_hollows }

with test_tabs

test "the page survives being used at random" {
  set_time_limit(240s)
  open_two_hollows().run_random_steps(80)
}
