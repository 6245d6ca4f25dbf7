// What's left of a wing once it has been shaped and nibbled, as small square cells.
import ./design { Design, Spot }
import ./outline

// The side of a cell, in the design's tenths of a millimeter. A cell is known by its middle.
pub const cell_size = 4

// The cells cover a little more than the handles can reach, since the outline curves between them.
const column_count = 145
const row_count = 110
const lowest_edge = -248

pub data Blade {
  // The cells that are still joined to the nut. Only these have weight or catch the air.
  cells: List<Spot>,

  // The cells that holes have cut off from the nut, and which have dropped away.
  scraps: List<Spot>,

  // How many cells there would be with no holes.
  whole_count: Size,
}

pub fn Blade.new(seed: Design) -> Blade {
  claim every cell in result.cells { is_inside_outline(seed, cell) and not seed.has_hole_at(cell) }

  whole = cells_inside_outline(seed)
  uneaten = whole.filter(cell => not seed.has_hole_at(cell))
  is_cut_off = find_cut_off(uneaten)
  Blade {
    cells: uneaten.filter(cell => not is_cut_off[index_of(cell)]),
    scraps: uneaten.filter(cell => is_cut_off[index_of(cell)]),
    whole_count: whole.size,
  }
}

pub fn Blade.square_mm(self) -> F64 { F64(@cells.size) * F64(cell_size * cell_size) / 100.0 }

// How much of the whole wing has gone, from 0 to 1.
pub fn Blade.share_eaten(self) -> F64 { 1.0 - F64(@cells.size) / F64(@whole_count) }

pub spec fn is_inside_outline(seed: Design, cell: Spot) -> Bool {
  0 < cell.x < seed.tip.x and column_edges(seed, cell.x).surround(F64(cell.y))
}

fn cells_inside_outline(seed: Design) -> List<Spot> {
  claim every cell in result { is_inside_outline(seed, cell) }

  var cells = List<Spot>()
  for x in cell_size / 2..seed.tip.x by cell_size {
    edges = column_edges(seed, x)
    for row in 0..row_count {
      y = lowest_edge + row * cell_size + cell_size / 2
      if edges.surround(F64(y)) { cells.push(Spot { x, y }) }
    }
  }

  cells
}

// A thin wing that bends steeply could slip between two columns and seem to be broken. So a column
// always has the cells where the wing's middle line enters and leaves it.
fn column_edges(seed: Design, x: Int) -> outline.Edges {
  half = F64(cell_size) / 2.0
  edges = outline.edges_at(seed, F64(x))
  entry = outline.edges_at(seed, F64(x) - half).middle()
  exit = outline.edges_at(seed, F64(x) + half).middle()
  outline.Edges {
    front: max(edges.front, max(entry, exit) + half),
    back: min(edges.back, min(entry, exit) - half),
  }
}

fn index_of(cell: Spot) -> Int {
  cell.x / cell_size * row_count + (cell.y - lowest_edge) / cell_size
}

// Says of each index whether it has a cell with no path to the nut. All the cells begin as cut off,
// and a flood from the nut's column clears those that it reaches.
fn find_cut_off(cells: [Spot]) -> List<Bool> {
  var is_cut_off = List.filled(column_count * row_count, false)
  for cell in cells { is_cut_off[index_of(cell)] = true }

  var reached = List.filled_by(row_count, row => row)
  while reached.pop() is some(index) {
    if is_cut_off.get(index) != true { continue }
    is_cut_off[index] = false
    reached.extend([index - 1, index + 1, index - row_count, index + row_count])
  }

  is_cut_off
}
