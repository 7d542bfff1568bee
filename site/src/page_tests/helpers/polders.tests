// Polders that several files of tests use. rules/sketches.tests has more.
import ../../rules/plan { Plan }
import ../../rules/sketches { culverts_of, strip, with_culverts }

// Three culverts have been added to its baseline's two, and one of those has been removed.
pub fn dammed() -> Plan {
  baseline = with_culverts(strip([0, 10, 100, 20, 30, 40], [0]), [(2, 4), (2, 5)])
  culverts = culverts_of(baseline.grid, [(2, 4), (1, 3), (1, 4), (3, 5)])
  Plan { ..Plan("Dam", baseline, 10.0), culverts }
}

pub fn numbered(number: Int) -> Plan { Plan("P{number}", strip([0, 20, 10], [0]), 10.0) }
