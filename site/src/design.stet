// A seed's design, and the edits that can be made to it.
//
// Lengths are in tenths of a millimeter, measured from the middle of the nut. The wing runs along
// x, and its stiff front edge is on the side where y is greater.
import json { Json }

pub const shortest_wing = 200
pub const longest_wing = 580
pub const frontmost = 120
pub const backmost = -180
pub const narrowest_rib = 20
pub const rib_count = 4
pub const hole_radius = 17
pub const max_holes = 200

// A nut's weight is in milligrams.
pub const lightest_nut = 5
pub const heaviest_nut = 250

// A hole nearer than this to another would take almost nothing more from the wing.
const hole_spacing = 14

pub type NutWeight = Int where lightest_nut <= it <= heaviest_nut
pub type RibNumber = Int where 0 <= it < rib_count

// Any place within ten centimeters of the nut, which is well beyond the largest wing.
pub type Coordinate = Int where -1000 <= it <= 1000
pub data Spot { x: Coordinate, y: Coordinate }

// Where the wing's two edges cross one of the evenly spaced lines between the nut and the tip.
pub data Rib { front: Coordinate, back: Coordinate }
  where backmost <= back and back + narrowest_rib <= front and front <= frontmost

pub data Tip { x: Coordinate, y: Coordinate }
  where shortest_wing <= x <= longest_wing and backmost <= y <= frontmost

pub type Holes = List<Spot> where it.size <= max_holes
pub data Design { ribs: [Rib; rib_count], tip: Tip, nut: NutWeight, holes: Holes = [] }

pub Spot is Json
pub Rib is Json
pub Tip is Json
pub Design is Json

// A point of the outline that can be dragged.
pub type Handle = front(RibNumber) | back(RibNumber) | tip

pub fn Spot.squared_distance(self, other: Spot) -> Int {
  (across, up) = (@x - other.x, @y - other.y)
  across * across + up * up
}

pub fn Spot.is_within(self, distance: Coordinate, other: Spot) -> Bool {
  @squared_distance(other) < distance * distance
}

pub fn Design.place_of(self, handle: Handle) -> Spot {
  match handle {
    :front(rib) => Spot { x: @rib_x(rib), y: @ribs[rib].front }
    :back(rib) => Spot { x: @rib_x(rib), y: @ribs[rib].back }
    :tip => Spot { x: @tip.x, y: @tip.y }
  }
}

fn Design.rib_x(self, rib: RibNumber) -> Coordinate { @tip.x * (rib + 1) / (rib_count + 1) }

// Moves a handle as near to `to` as it can go. An edge stops short of the edge opposite.
pub fn Design.drag(edit self, handle: Handle, to: Spot) {
  claim @nut == old @nut and @holes == old @holes
  claim handle == :tip or @tip == old @tip
  claim every rib: RibNumber {
    (handle == :front(rib) or @ribs[rib].front == old @ribs[rib].front)
      and (handle == :back(rib) or @ribs[rib].back == old @ribs[rib].back)
  }

  match handle {
    :front(rib) => {
      back = @ribs[rib].back
      @ribs[rib] = Rib { front: to.y.clamp(back + narrowest_rib, frontmost), back }
    }
    :back(rib) => {
      front = @ribs[rib].front
      @ribs[rib] = Rib { front, back: to.y.clamp(backmost, front - narrowest_rib) }
    }
    :tip => {
      @tip = Tip { x: to.x.clamp(shortest_wing, longest_wing), y: to.y.clamp(backmost, frontmost) }
    }
  }
}

pub fn Design.has_hole_at(self, spot: Spot) -> Bool {
  // A hole is a circle, 1.7 mm in radius.
  claim result == any hole in @holes {
    (hole.x - spot.x) * (hole.x - spot.x) + (hole.y - spot.y) * (hole.y - spot.y) < 17 * 17
  }

  @holes.any(hole => hole.is_within(hole_radius, spot))
}

pub fn Design.nibble(edit self, at: Spot) {
  claim identical(self, Design { ..old self, holes: @holes })
  claim @holes == old @holes or @holes == old @holes + [at]
  claim @has_hole_at(at) or old @holes.size == max_holes

  if @holes.size < max_holes and not @holes.any(hole => hole.is_within(hole_spacing, at)) {
    @holes.push(at)
  }
}

// Fills every hole that covers `at`.
pub fn Design.mend(edit self, at: Spot) {
  claim identical(self, Design { ..old self, holes: @holes })
  claim not @has_hole_at(at)

  // No other hole is lost, and none is added.
  claim every hole in old @holes { @holes.has(hole) or hole.squared_distance(at) < 17 * 17 }
  claim every hole in @holes { (old @holes).has(hole) }

  @holes = @holes.filter(hole => not hole.is_within(hole_radius, at))
}

// The order in which the holes were bitten makes no difference to a seed.
pub fn are_alike(one: Design, other: Design) -> Bool {
  claim if one == other { result }
  claim result
    == (Design { ..one, holes: [] } == Design { ..other, holes: [] }
      and every hole: Spot { one.holes.has(hole) == other.holes.has(hole) })

  one.nut == other.nut
    and one.tip == other.tip
    and one.ribs == other.ribs
    and one.holes.all(hole => other.holes.has(hole))
    and other.holes.all(hole => one.holes.has(hole))
}
