// What to rub out of a wing's picture, so that nothing shows of the pieces that have dropped off.
//
// A blade's cells say which pieces those are, but not where they end, since a thin or steep wing
// passes well clear of their middles. So the sheet is divided into finer specks, and each goes with
// the nearest cell that can be reached along the wing.
import ./blade { Blade }
import ./design { Design, Spot, hole_radius }
import ./outline

// These are in the design's units. A cell's middle is also a speck's, and the specks reach well
// past any outline.
pub const speck_size = 2
pub const first_speck = Spot { x: -10, y: -260 }
pub const row_count = 231
const past_tip = 10

// This many specks are more than a thumbnail's pixel.
const clearance = 4

// The first two have yet to be shared out between the others.
pub type Speck = air | wing | attached | dropped

// The specks are in rows, like the pixels of a picture.
pub type Offcuts { pub readonly column_count: Int, pub readonly specks: List<Speck> }

// This is none if the wing has no holes.
pub fn offcuts_of(seed: Design, blade: Blade) -> Offcuts? {
  if seed.holes.is_empty() { return none }
  var sheet = wing_and_air(seed)
  for scrap in blade.scraps { sheet.mark(scrap, :dropped) }
  for cell in blade.cells { sheet.mark(cell, :attached) }
  sheet.share_out(:wing, sheet.specks.size)

  // A crumb that's too small to have a cell has dropped off too.
  sheet.drop_all(:wing)

  // The rubbing's edge is blurred, so it keeps a little way off. Beyond that, it takes any crumb
  // that's too small even for a speck.
  sheet.share_out(:air, clearance)
  sheet.drop_all(:air)
  sheet
}

// A speck is wing if the outline takes in any of it, and its middle isn't under a hole.
fn wing_and_air(seed: Design) -> Offcuts {
  column_count = (seed.tip.x + past_tip - first_speck.x) / speck_size
  var sheet = Offcuts { column_count, specks: List.filled(column_count * row_count, Speck.air) }
  half = F64(speck_size) / 2.0
  for x in 0..=seed.tip.x by speck_size {
    (entry, exit) = (outline.edges_at(seed, F64(x) - half), outline.edges_at(seed, F64(x) + half))
    (back, front) = (min(entry.back, exit.back) - half, max(entry.front, exit.front) + half)
    holes = seed.holes.filter(hole => (hole.x - x).abs() < hole_radius)
    for row in 0..row_count {
      y = first_speck.y + row * speck_size
      if not (back <= F64(y) <= front) { continue }
      spot = Spot { x, y }
      if not holes.any(hole => hole.is_within(hole_radius, spot)) { sheet.mark(spot, :wing) }
    }
  }

  sheet
}

fn Offcuts.index_of(self, spot: Spot) -> Int {
  (spot.y - first_speck.y) / speck_size * @column_count + (spot.x - first_speck.x) / speck_size
}

fn Offcuts.mark(edit self, spot: Spot, speck: Speck) { @specks[@index_of(spot)] = speck }

fn Offcuts.drop_all(edit self, kind: Speck) {
  for edit speck in @specks {
    if speck == kind { speck = :dropped }
  }
}

// Floods the specks of one kind from all that are attached or dropped, by up to `reach` steps.
fn Offcuts.share_out(edit self, kind: Speck, reach: Int) {
  var frontier = List<Int>()
  for index, speck in @specks {
    if speck is :attached | :dropped { frontier.push(index) }
  }

  steps = [-1, 1, -@column_count, @column_count]
  for _ in 0..reach {
    if frontier.is_empty() { return }
    for index in replace(edit frontier, []) {
      for step in steps {
        if @specks.get(index + step) != kind { continue }
        @specks[index + step] = @specks[index]
        frontier.push(index + step)
      }
    }
  }
}
