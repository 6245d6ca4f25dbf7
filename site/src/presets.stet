// The designs to start from.
import ./design { Design, Rib, Spot, Tip }

pub table Preset | label: Str {
  maple          | "Maple"
  ash            | "Ash"
  flake          | "Flake"
  dart           | "Dart"
  lace           | "Lace"
}

pub fn Preset.design(self) -> Design {
  match self {
    :maple => maple
    :ash => ash
    :flake => flake
    :dart => dart
    :lace => Design { ..maple, holes: lace_holes.map(((x, y)) => Spot { x, y }) }
  }
}

const maple = Design {
  ribs: [rib(32, -62), rib(38, -100), rib(38, -122), rib(24, -116)],
  tip: Tip { x: 440, y: -42 },
  nut: 95,
}

const ash = Design {
  ribs: [rib(34, -34), rib(44, -44), rib(50, -50), rib(44, -44)],
  tip: Tip { x: 460, y: 0 },
  nut: 100,
}

const flake = Design {
  ribs: [rib(70, -70), rib(100, -100), rib(105, -105), rib(85, -85)],
  tip: Tip { x: 340, y: 0 },
  nut: 15,
}

const dart = Design {
  ribs: [rib(10, -10), rib(10, -10), rib(12, -12), rib(55, -55)],
  tip: Tip { x: 540, y: 0 },
  nut: 240,
}

const lace_holes = [
  (130, -30), (180, -62), (205, -8), (240, -84), (268, -32), (290, -122), (318, -72), (335, -14),
  (378, -58), (405, -92),
]

fn rib(front: design.Coordinate, back: design.Coordinate) -> Rib { Rib { front, back } }
