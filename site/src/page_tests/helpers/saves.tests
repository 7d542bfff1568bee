// Reads back what the page keeps in the browser's storage.
import json
import test_tabs { BrowserTab }

import ../../rules/plan { Plan }
import ../../rules/shelf { Shelf }

pub fn saved_text(tab: BrowserTab, key: Str) -> Text {
  tab.stored(:local, key) else panic("nothing was saved")
}

// The polder that was used last, in any tab.
pub fn saved_plan(tab: BrowserTab) -> Plan {
  json.try_decode<Plan>(saved_text(tab, "plan")) else panic("the plan can't be read")
}

// Those in Your polders.
pub fn saved_polders(tab: BrowserTab) -> List<Plan> {
  (json.try_decode<Shelf>(saved_text(tab, "shelf")) else panic("the list can't be read")).plans
}
