// The Diagonal flow switch.
import test_tabs

import ./helpers/opening { open_two_hollows, paste_polder }
import ./helpers/shown { figures, text_of }

with test_tabs

test "with corners closed, water can't slip between two diagonal cells" {
  tab = open_two_hollows()
  paste_polder(tab, "0 5\n5 1")
  tab.click("Use the lowest edge cell")
  expect text_of(tab, ".ponds header p") == "0 m³ on 0 m²"
  tab.click("Diagonal flow")
  expect figures(tab, ".ponds") == "1 | B1 | 5.00 m | 625 m² | 2,500 m³"
}
