// Polders to try the page on. All three are invented.
import ../rules/plan { Plan }
import ../rules/pasted_heights
import ../rules/terrain { CellWidth }

const reigerpolder: Str = embed "reigerpolder.txt"
const two_hollows: Str = embed "two_hollows.txt"
const kreekrugpolder: Str = embed "kreekrugpolder.txt"

pub table Example | title: Str       | summary: Str {
  two_hollows     | "Two hollows"    | "Small enough to follow by hand"
  reigerpolder    | "Reigerpolder"   | "Sunken peat, with two pumping stations"
  kreekrugpolder  | "Kreekrugpolder" | "Basins between old creek ridges"
}

pub fn Example.plan(self) -> Plan {
  match self {
    :two_hollows => @build(two_hollows, 10.0, [(0, 2)])
    :reigerpolder => @build(reigerpolder, 50.0, [(0, 11), (29, 4)])
    :kreekrugpolder => @build(kreekrugpolder, 40.0, [(0, 7), (25, 29), (49, 5)])
  }
}

// Whether nobody has changed anything in it.
pub fn is_example(plan: Plan) -> Bool {
  Example.all.any(example => example.title == plan.name and example.plan() == plan)
}

fn Example.build(self, heights: Str, cell_width: CellWidth, outlets: [(Int, Int)]) -> Plan {
  found = pasted_heights.read(heights, :meters) catch _ { panic("an example can't be read") }
  var plan = Plan(@title, found.terrain, cell_width)
  for (column, row) in outlets {
    plan.toggle_outlet(found.terrain.grid.cell_at(column, row) else panic("no such cell"))
  }

  plan
}

expect Example.all.map(example => example.plan().baseline.size()) == [40, 540, 1500]
