import test_tabs

import ./page_tests/helpers/opening { open_two_hollows }
import ./page_tests/helpers/shown { figures, text_of }

with test_tabs

test "the tables have each pond and outlet" {
  tab = open_two_hollows()
  expect figures(tab, ".ponds")
    == "1 | C4 | −0.80 m | 500 m² | 220 m³ | 2 | F2 | −0.50 m | 300 m² | 150 m³"
  expect text_of(tab, ".ponds header p") == "370 m³ on 800 m²"
  expect figures(tab, ".outlets") == "A3 | −2.00 m | 4,000 m²"
  expect text_of(tab, ".outlets header p") == "4,000 m² drained, of 4,000 m²"
}

test "the page survives being used at random" {
  set_time_limit(240s)
  open_two_hollows().run_random_steps(80)
}
