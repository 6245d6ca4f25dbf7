// What's left of a wing once it has been shaped and nibbled, as small square cells.
import ./design { Design, Spot }
import ./outline

// The side of a cell, in the design's tenths of a millimeter. A cell is known by its middle.
pub const cell_size = 4

// The cells cover a little more than the handles can reach, since the outline curves between them.
const column_count = 145
const row_count = 110
const lowest_edge = -248

pub data Blade {
  // The cells that are still joined to the nut. Only these have weight or catch the air.
  cells: List<Spot>,

  // The cells that holes have cut off from the nut, and which have dropped away.
  scraps: List<Spot>,

  // How many cells there would be with no holes.
  whole_count: Size,
}

pub fn Blade.new(seed: Design) -> Blade {
  claim every cell in result.cells { is_inside_outline(seed, cell) and not seed.has_hole_at(cell) }

  // No cell is left out unless it's under a hole or has dropped off.
  claim every cell: Spot {
    if is_on_grid(cell) and is_inside_outline(seed, cell) and not seed.has_hole_at(cell) {
      result.cells.has(cell) != result.scraps.has(cell)
    }
  }

  // And nothing drops off that's joined to the nut, or to the rest of the wing.
  claim every scrap in result.scraps {
    scrap.x > cell_size and every cell in result.cells { not share_a_side(scrap, cell) }
  }

  whole = cells_inside_outline(seed)
  uneaten = whole.filter(cell => not seed.has_hole_at(cell))
  is_cut_off = find_cut_off(uneaten + links_of(seed))
  Blade {
    cells: uneaten.filter(cell => not is_cut_off[index_of(cell)]),
    scraps: uneaten.filter(cell => is_cut_off[index_of(cell)]),
    whole_count: whole.size,
  }
}

pub fn Blade.square_mm(self) -> F64 { F64(@cells.size) * F64(cell_size * cell_size) / 100.0 }

// How much of the whole wing has gone, from 0 to 1.
pub fn Blade.share_eaten(self) -> F64 { 1.0 - F64(@cells.size) / F64(@whole_count) }

pub spec fn is_inside_outline(seed: Design, cell: Spot) -> Bool {
  0 < cell.x < seed.tip.x and outline.edges_at(seed, F64(cell.x)).surround(F64(cell.y))
}

// The middles of the cells are 0.4 mm apart, from 24.6 mm behind the nut to 19 mm in front of it.
pub spec fn is_on_grid(cell: Spot) -> Bool { cell.x % 4 == 2 and is_on_row(cell.y) }

pub spec fn is_on_row(y: Int) -> Bool { -246 <= y <= 190 and (y + 246) % 4 == 0 }

pub spec fn share_a_side(one: Spot, other: Spot) -> Bool {
  (one.x == other.x and (one.y - other.y).abs() == 4)
    or (one.y == other.y and (one.x - other.x).abs() == 4)
}

fn cells_inside_outline(seed: Design) -> List<Spot> {
  claim every cell in result { is_on_grid(cell) and is_inside_outline(seed, cell) }
  claim every cell: Spot {
    if is_on_grid(cell) and is_inside_outline(seed, cell) { result.has(cell) }
  }

  var cells = List<Spot>()
  for x in cell_size / 2..seed.tip.x by cell_size {
    invariant x % 4 == 2
    invariant every cell: Spot {
      if cell.x < x and is_on_grid(cell) and is_inside_outline(seed, cell) { cells.has(cell) }
    }

    cells.append(cells_between(outline.edges_at(seed, F64(x)), x))
  }

  cells
}

fn cells_between(edges: outline.Edges, x: design.Coordinate) -> List<Spot> {
  claim every cell in result {
    cell.x == x and is_on_row(cell.y) and edges.surround(F64(cell.y))
  }

  claim every cell: Spot {
    if cell.x == x and is_on_row(cell.y) and edges.surround(F64(cell.y)) { result.has(cell) }
  }

  var cells = List<Spot>()
  for row in 0..row_count {
    invariant every cell: Spot {
      is_done = cell.x == x and is_on_row(cell.y) and cell.y < lowest_edge + row * cell_size
      if is_done and edges.surround(F64(cell.y)) { cells.has(cell) }
    }

    y = lowest_edge + row * cell_size + cell_size / 2
    if edges.surround(F64(y)) { cells.push(Spot { x, y }) }
  }

  cells
}

// A thin wing that bends steeply could slip between two columns and seem to be broken. So the cells
// along its middle line hold it together, though they count for nothing outside the outline.
fn links_of(seed: Design) -> List<Spot> {
  half = F64(cell_size) / 2.0
  var links = List<Spot>()
  for x in cell_size / 2..seed.tip.x by cell_size {
    entry = outline.edges_at(seed, F64(x) - half).middle()
    exit = outline.edges_at(seed, F64(x) + half).middle()
    crossed = outline.Edges { front: max(entry, exit) + half, back: min(entry, exit) - half }
    links.append(cells_between(crossed, x))
  }

  links.filter(link => not seed.has_hole_at(link))
}

fn index_of(cell: Spot) -> Int {
  cell.x / cell_size * row_count + (cell.y - lowest_edge) / cell_size
}

// Says of each index whether it has a cell with no path to the nut. All the cells begin as cut off,
// and a flood from the nut's column clears those that it reaches.
fn find_cut_off(cells: [Spot]) -> List<Bool> {
  claim every row in 0..row_count { result.get(row) == false }
  claim every cell in cells {
    if result.get(index_of(cell)) == false {
      every step in [-1, 1, -row_count, row_count] { result.get(index_of(cell) + step) != true }
    }
  }

  var is_cut_off = List.filled(column_count * row_count, false)
  for cell in cells { is_cut_off[index_of(cell)] = true }

  spec has_cell = is_cut_off
  var reached = List.filled_by(row_count, row => row)
  while reached.pop() is some(index) {
    // The flood has still to visit each cell that's beside the nut, or beside one that it cleared.
    invariant is_cut_off.size == has_cell.size
    invariant every row in 0..row_count { is_clear_or_due(row, is_cut_off, reached) }
    invariant every i in 0..has_cell.size {
      if has_cell[i] and not is_cut_off[i] {
        is_clear_or_due(i - 1, is_cut_off, reached)
          and is_clear_or_due(i + 1, is_cut_off, reached)
          and is_clear_or_due(i - row_count, is_cut_off, reached)
          and is_clear_or_due(i + row_count, is_cut_off, reached)
      }
    }

    if is_cut_off.get(index) != true { continue }
    is_cut_off[index] = false
    reached.extend([index - 1, index + 1, index - row_count, index + row_count])
  }

  is_cut_off
}

spec fn is_clear_or_due(index: Int, is_cut_off: [Bool], reached: [Int]) -> Bool {
  is_cut_off.get(index) != true or reached.has(index)
}
