// The rows of "What changed" that are about outlets.
import ./catchments { area_of }
import ./grid { Cell }
import ./study { Study }

// How many cells an outlet drained, and how many it drains now.
pub data AreaChange { outlet: Cell, area_before: Int, area_after: Int }

pub fn find(study: Study) -> List<AreaChange> {
  // A row has one outlet's own area in each flood, and the two differ.
  claim every change in result {
    study.after.flood.terrain.is_outlet.get(change.outlet) == true
      and change.area_before == area_of(study.before.flood, change.outlet)
      and change.area_after == area_of(study.after.flood, change.outlet)
      and change.area_before != change.area_after
  }

  // Each outlet whose area has changed has just one row.
  claim every cell, is_outlet in study.after.flood.terrain.is_outlet {
    if is_outlet and area_of(study.before.flood, cell) != area_of(study.after.flood, cell) {
      any change in result { change.outlet == cell }
    }
  }

  claim every i in 1..result.size { result[i - 1].outlet < result[i].outlet }

  // Whatever land one outlet loses, others gain.
  claim result.sum(change => change.area_after - change.area_before) == 0

  proof catchments_line_up(study)
  var changes = List<AreaChange>()
  for index, now in study.after.catchments {
    invariant changes.sum(change => change.area_after - change.area_before)
      == study.after.catchments[..index].sum(done => done.area)
        - study.before.catchments[..index].sum(done => done.area)
    invariant every change in changes {
      every later in index..study.after.catchments.size {
        change.outlet < study.after.catchments[later].outlet
      }
    }

    invariant every done in 0..index {
      study.before.catchments[done].area == study.after.catchments[done].area
        or (any change in changes { change.outlet == study.after.catchments[done].outlet })
    }

    area_before = study.before.catchments[index].area
    if area_before != now.area {
      changes.push(AreaChange { outlet: now.outlet, area_before, area_after: now.area })
    }
  }

  changes
}

// The two floods have the same outlets, so their catchments are in the same order.
proof fn catchments_line_up(study: Study) {
  spec before = study.before.catchments
  spec after = study.after.catchments
  spec is_outlet = study.after.flood.terrain.is_outlet
  claim before.size == after.size
  claim every index, now in after {
    before[index].outlet == now.outlet and is_outlet.get(now.outlet) == true
  }

  claim every j in 0..after.size {
    every i in 0..j { after[i].outlet < after[j].outlet }
  }

  claim every cell in 0..is_outlet.size {
    not is_outlet[cell] or (any now in after { now.outlet == cell })
  }

  outlets = after.map(catchment => catchment.outlet)
  prove before.map(catchment => catchment.outlet) == outlets
  prove every cell in 0..is_outlet.size { not is_outlet[cell] or outlets.has(cell) }
}
