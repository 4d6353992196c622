// Words for claims about the shape of a patch of cells.
import ./boulder { Cell, adjoin }

// Any part of the boulder. Its border is made of the edges between its cells and the others.
pub type Region = Set<Cell>

pub spec fn enters(patch: [Cell], region: Region) -> Bool {
  opaque
  any cell: Cell { patch.has(cell) and region.has(cell) }
}

// Whether the region's border runs between two of the patch's cells.
pub spec fn is_cut(patch: [Cell], region: Region) -> Bool {
  any inner: Cell {
    any outer: Cell {
      patch.has(inner)
        and patch.has(outer)
        and adjoin(inner, outer)
        and region.has(inner)
        and not region.has(outer)
    }
  }
}

// A patch is connected if no part of it can be fenced off from the rest without cutting it.
pub spec fn is_connected(patch: [Cell]) -> Bool {
  opaque
  every region: Region { is_on_one_side(patch, region) or is_cut(patch, region) }
}

pub spec fn is_on_one_side(patch: [Cell], region: Region) -> Bool {
  opaque
  every a: Cell {
    every b: Cell {
      if patch.has(a) and patch.has(b) { region.has(a) == region.has(b) }
    }
  }
}

pub spec fn touch(one: [Cell], other: [Cell]) -> Bool {
  opaque
  any a: Cell {
    any b: Cell { one.has(a) and other.has(b) and adjoin(a, b) }
  }
}

pub proof fn touching_is_mutual(one: [Cell], other: [Cell]) {
  about touch(one, other)
  claim touch(one, other) == touch(other, one)
}

pub proof fn one_cell_is_connected(patch: [Cell]) {
  require patch.size <= 1
  claim is_connected(patch)
}

pub proof fn order_is_ignored(one: [Cell], other: [Cell]) {
  require is_connected(one), every cell: Cell { one.has(cell) == other.has(cell) }
  claim is_connected(other)
}

pub proof fn touching_patches_connect(one: [Cell], other: [Cell], both: [Cell]) {
  require is_connected(one), is_connected(other), touch(one, other)
  require every cell: Cell { both.has(cell) == (one.has(cell) or other.has(cell)) }
  claim is_connected(both)
  claim every third: List<Cell> {
    touch(both, third) == (touch(one, third) or touch(other, third))
  }

  claim every region: Region {
    if is_on_one_side(both, region) {
      enters(both, region) == enters(one, region) and enters(both, region) == enters(other, region)
    }
  }
}

// The piece touches nothing that the whole doesn't, and is on the same side of any border as it.
pub spec fn lies_as(piece: [Cell], whole: [Cell]) -> Bool {
  (every other: List<Cell> {
    if touch(piece, other) { touch(whole, other) }
  })
    and every region: Region {
      if is_on_one_side(whole, region) { enters(piece, region) == enters(whole, region) }
    }
}

pub proof fn a_piece_lies_as_the_whole(piece: [Cell], whole: [Cell]) {
  require not piece.is_empty(),
    every cell: Cell {
      if piece.has(cell) { whole.has(cell) }
    }

  claim lies_as(piece, whole)
}
