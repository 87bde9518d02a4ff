// The pens and the shapes that the drawings share. A drawing is 200 wide and 120 high, and a fiber
// runs across it at a height of 60.

// Each pen is a class in plate.css. `mark` and `blot` pick out what she should look for, in the
// red of a fault, so a tick has `good`.
pub type Pen = glass | core | coating | metal | glow | line | guide | mark | blot | good

pub data Stroke { pen: Pen, path: Text }

// Later strokes cover earlier ones, and `+` lays one drawing over another.
pub type Drawing = List<Stroke>

// A fiber starts outside the drawing, so that only one of its ends shows.
pub const left_edge = -4
pub const right_edge = 204

pub fn draw(pen: Pen, path: Str) -> Drawing { [Stroke { pen, path }] }

pub fn disc(pen: Pen, x: Int, y: Int, radius: Int) -> Drawing {
  half_turn = "a{radius} {radius} 0 1 0"
  draw(pen, "M{x - radius} {y}{half_turn} {2 * radius} 0{half_turn} {-2 * radius} 0z")
}

pub fn core(from: Int, to: Int, y: Int = 60, width: Int = 6) -> Drawing {
  draw(:core, "M{from} {y - width / 2}H{to}v{width}H{from}")
}

// A fiber that ends at `to`. Its `face` is a path from the top corner to the bottom, 44 below.
pub fn fiber(from: Int, to: Int, y: Int = 60, face: Str = "v44") -> Drawing {
  draw(:glass, "M{from} {y - 22}H{to}{face}H{from}") + core(from, to, y: y)
}

pub fn left_end(face: Str = "v44") -> Drawing { fiber(left_edge, 88, face: face) }

pub fn right_end() -> Drawing { fiber(right_edge, 112) }

pub fn both_ends() -> Drawing { left_end() + right_end() }

// The outline of a finished splice, whose sides move out by `swell` at the joint.
pub fn joined_glass(swell: Int = 0) -> Drawing {
  top = "M-4 38H68c16 0 18 {-swell} 32 {-swell}s16 {swell} 32 {swell}H204"
  bottom = "V82H132c-16 0 -18 {swell} -32 {swell}s-16 {-swell} -32 {-swell}H-4"
  draw(:glass, top + bottom)
}

pub fn splice(swell: Int = 0) -> Drawing {
  joined_glass(swell: swell) + core(left_edge, right_edge)
}

pub fn specks(places: [(Int, Int)]) -> Drawing {
  places.flat_map(((x, y)) => draw(:blot, "M{x - 3} {y}l2 -3l4 1l1 3l-4 2z"))
}

// A level arrow, with its head at `to`.
pub fn arrow(from: Int, to: Int, y: Int, pen: Pen = :mark) -> Drawing {
  back = if from < to { -6 } else { 6 }
  draw(pen, "M{from} {y}H{to}m{back} -5L{to} {y}l{back} 5")
}

// A pair of electrodes, whose points are each `gap` away from the middle.
pub fn electrodes(gap: Int) -> Drawing {
  draw(:metal, "M89 -24V{36 - gap}l11 24l11 -24V-24M89 144V{84 + gap}l11 -24l11 24V144")
}

// An arc between electrodes that have a gap of 42.
pub fn arc(width: Int) -> Drawing {
  draw(:glow, "M100 18c{width} 20 {width} 64 0 84c{-width} -20 {-width} -64 0 -84z")
}

// The fiber's colored coating, up to where it was stripped.
pub fn coating(to: Int) -> Drawing { draw(:coating, "M-4 38H{to}l4 11v22l-4 11H-4") }
