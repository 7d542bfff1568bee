// The pipes that let water pass under a road or a dam.
import json { Json }

import ./grid { Cell, Grid }

pub const max_culverts = 200

// The ends are in reading order, so a culvert can only be written in one way.
pub data Culvert { first: Cell, second: Cell }
pub Culvert is Json

pub fn Culvert.between(a: Cell, b: Cell) -> Culvert {
  Culvert { first: min(a, b), second: max(a, b) }
}

fn Culvert.is_before(self, other: Culvert) -> Bool {
  @first < other.first or (@first == other.first and @second < other.second)
}

// Cells that only share a corner are too close too, so Diagonal flow never makes a culvert unfit.
pub fn Culvert.fits(self, grid: Grid) -> Bool {
  0 <= @first < @second < grid.size()
    and ((grid.column_of(@first) - grid.column_of(@second)).abs() > 1
      or (grid.row_of(@first) - grid.row_of(@second)).abs() > 1)
}

// They're kept in reading order, so nothing can depend on the order in which they were added.
pub type Culverts { pub readonly list: List<Culvert> = [] }
  claim @list.size <= max_culverts
  claim every i in 1..@list.size { @list[i - 1].is_before(@list[i]) }

pub Culverts is Json

pub fn Culverts.new() -> Culverts { Culverts {} }

pub fn Culverts.fit(self, grid: Grid) -> Bool { @list.all(culvert => culvert.fits(grid)) }

pub fn Culverts.has_between(self, a: Cell, b: Cell) -> Bool { @list.has(Culvert.between(a, b)) }

// The other ends of a cell's culverts, in reading order.
pub fn Culverts.far_ends(self, cell: Cell) -> List<Cell> {
  claim every other: Cell {
    result.has(other)
      == (@list.has(Culvert { first: cell, second: other })
        or @list.has(Culvert { first: other, second: cell }))
  }

  var ends = List<Cell>()
  for culvert in @list {
    if culvert.second == cell {
      ends.push(culvert.first)
    } else if culvert.first == cell {
      ends.push(culvert.second)
    }
  }

  ends
}

pub type Refusal = same_cell | touching | too_many

// `one` and `other` are the names of the ends.
pub fn Refusal.message(self, one: Str, other: Str) -> Text {
  match self {
    :same_cell => "Both ends are the same cell, {one}."
    :touching => "{one} and {other} touch. A culvert's ends need a cell between them."
    :too_many =>
      "A polder can have up to {max_culverts} culverts, and {one} to {other} would be one more."
  }
}

// A pair that's already there is skipped.
pub fn Culverts.add(edit self, grid: Grid, a: Cell, b: Cell) {
  require grid.has(a) and grid.has(b)

  spec is_apart = a != b and not Grid { ..grid, joins_corners: true }.touches(a, b)
  claim succeeds == (is_apart and (old @has_between(a, b) or old @list.size < 200))
  claim if fails { identical(self, old self) }
  claim if succeeds {
    every other: Culvert {
      @list.has(other) == (old @list.has(other) or other == Culvert.between(a, b))
    }
  }

  culvert = Culvert.between(a, b)
  if a == b { fail Refusal.same_cell }
  if not culvert.fits(grid) { fail Refusal.touching }
  if @list.has(culvert) { return }
  if @list.size == max_culverts { fail Refusal.too_many }
  @list.insert(@list.find_where(other => culvert.is_before(other)) else @list.size, culvert)
}

pub fn Culverts.remove(edit self, a: Cell, b: Cell) {
  claim every other: Culvert {
    @list.has(other) == (old @list.has(other) and other != Culvert.between(a, b))
  }

  @list.retain(culvert => culvert != Culvert.between(a, b))
}

pub spec fn Culverts.include(self, others: Culverts) -> Bool {
  every culvert in others.list { @list.has(culvert) }
}

// However they were added, the same culverts make the same value, and so give the same answers.
pub proof fn order_of_adding_is_forgotten(one: Culverts, other: Culverts) {
  require one.include(other) and other.include(one)
  claim identical(one, other)

  same_members_sorted(one.list, other.list, (a, b) => a.is_before(b))
}
