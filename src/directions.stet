// Directions, and grids of them at several precisions.
//
// A grid's points are the whole numbers with |front| + |left| + |up| equal to its radius, which
// make an octahedron. Every grid has the six axes, and is the same on the left as on the right.

import ./codes { Reader, Writer, bits_of, written }

part proofs/directions

pub data Vector { front: F32, left: F32, up: F32 }

pub inline fn Vector.dot(self, other: Vector) -> F32 {
  @front * other.front + @left * other.left + @up * other.up
}

pub inline fn Vector.length(self) -> F32 { @dot(self).sqrt() }

pub inline fn Vector.plus(self, other: Vector) -> Vector {
  Vector { front: @front + other.front, left: @left + other.left, up: @up + other.up }
}

pub inline fn Vector.minus(self, other: Vector) -> Vector { @plus(other.times(-1.0)) }

pub inline fn Vector.times(self, factor: F32) -> Vector {
  Vector { front: factor * @front, left: factor * @left, up: factor * @up }
}

// Returns the same direction with a length of 1, unless it's too short to measure.
pub inline fn Vector.unit(self) -> Vector {
  if @length() > 0.0 { @times(1.0 / @length()) } else { self }
}

pub const nowhere = Vector { front: 0.0, left: 0.0, up: 0.0 }

// A higher precision is a finer grid. Precision 0 stores no direction at all.
pub type Precision = Int where 0 <= it <= max_precision

pub const max_precision = 9

type Radius = Int where 1 <= it <= 31

// From precision 1 up, the largest grid that fits each number of bits.
const radii: [Radius; max_precision] = [1, 2, 3, 5, 7, 11, 15, 22, 31]

fn radius_of(precision: Precision) -> Radius {
  require precision > 0

  radii[precision - 1]
}

// A grid's step is 1 / radius, and `snap` is never more than a step away.
pub proof fn higher_precision_is_finer(low: Precision, high: Precision) {
  require 0 < low < high
  claim radius_of(low) < radius_of(high)
}

// The most bits that a direction takes.
pub table max_bits(precision: Precision) -> Int {
  0    => 0
  1    => 3
  else => precision + 3
}

// The direction that's stored for a vector: the point of the precision's grid that it snaps to.
pub fn rounded(direction: Vector, precision: Precision) -> Vector {
  if precision == 0 { return nowhere }
  snap(direction, radius_of(precision)).direction()
}

pub spec fn code(direction: Vector, precision: Precision) -> [Int] {
  opaque

  if precision == 0 { return [] }
  radius = radius_of(precision)
  index = u32(index_of(snap(direction, radius), radius))
  bits_of(index, codes.width(index, last_index(radius)))
}

// Writes the grid's point for a vector of any length. A zero vector counts as straight ahead.
pub fn write(direction: Vector, precision: Precision, edit writer: Writer) {
  claim writer.position() <= (old writer).position() + max_bits(precision)
  claim written(writer) == written(old writer) + code(direction, precision)

  if precision == 0 { return }
  radius = radius_of(precision)
  codes.put_up_to(edit writer, u32(index_of(snap(direction, radius), radius)), last_index(radius))
}

// Returns a vector of length 1, or a zero vector at precision 0.
pub fn read(edit reader: Reader, precision: Precision) -> Vector {
  claim every wanted: Vector {
    if code(wanted, precision).is_prefix_of((old reader).rest()) {
      identical(result, rounded(wanted, precision))
        and (old reader).rest() == code(wanted, precision) + reader.rest()
    }
  }

  if precision == 0 { return nowhere }
  radius = radius_of(precision)
  prove every wanted: Vector {
    point_at(u32(index_of(snap(wanted, radius), radius)), radius) == snap(wanted, radius)
  } by {
    point_reads_back(snap(wanted, radius), radius)
  }

  point_at(reader.up_to(last_index(radius)), radius).direction()
}

data Point { front: Int, left: Int, up: Int }

fn Point.direction(self) -> Vector {
  vector = Vector { front: F32(@front), left: F32(@left), up: F32(@up) }
  length = vector.dot(vector).sqrt()
  Vector { front: vector.front / length, left: vector.left / length, up: vector.up / length }
}

spec fn Point.is_on_grid(self, radius: Int) -> Bool {
  max(@front, -@front) + max(@left, -@left) + max(@up, -@up) == radius
}

// Whether the point is within a step, on each axis, of where the direction meets the octahedron.
// The limits leave out vectors whose length is too extreme to divide by.
spec fn Point.is_beside(self, direction: Vector, radius: Radius) -> Bool {
  total = direction.front.abs() + direction.left.abs() + direction.up.abs()
  if 1e-20 <= total <= 1e20 {
    is_near_on_axis(@front, direction.front, total, radius)
      and is_near_on_axis(@left, direction.left, total, radius)
      and is_near_on_axis(@up, direction.up, total, radius)
  }
}

spec fn is_near_on_axis(steps: Int, part: F32, total: F32, radius: Radius) -> Bool {
  is_within_step(if part < 0.0 { -steps } else { steps }, part.abs() / total * F32(radius))
}

spec fn is_within_step(steps: Int, exact: F32) -> Bool {
  0 <= steps <= 31 and (F32(steps) - exact).abs() <= 1.01
}

// Returns the point that's nearest to where the direction meets the octahedron.
fn snap(direction: Vector, radius: Radius) -> Point {
  claim result.is_on_grid(radius)
  claim result.is_beside(direction, radius)
  claim never panics

  sizes = [direction.front.abs(), direction.left.abs(), direction.up.abs()]
  total = sizes[0] + sizes[1] + sizes[2]
  if total == 0.0 { return Point { front: radius, left: 0, up: 0 } }

  exact = [
    sizes[0] / total * F32(radius),
    sizes[1] / total * F32(radius),
    sizes[2] / total * F32(radius),
  ]
  prove if 1e-20 <= total <= 1e20 { adds_up_to(exact, radius) } by {
    shares_add_up(sizes[0], sizes[1], sizes[2], radius)
  }

  whole = round_shares(exact, radius)

  Point {
    front: if direction.front < 0.0 { -whole[0] } else { whole[0] },
    left: if direction.left < 0.0 { -whole[1] } else { whole[1] },
    up: if direction.up < 0.0 { -whole[2] } else { whole[2] },
  }
}

// Each share is rounded down, and the units that are left go to those that lost the most.
inline fn round_shares(exact: [F32; 3], radius: Radius) -> [Int; 3] {
  spec adds_up = adds_up_to(exact, radius)

  claim result[0] >= 0 and result[1] >= 0 and result[2] >= 0
  claim result[0] + result[1] + result[2] == radius
  claim if adds_up { is_rounding_of(result, exact) }

  a = exact[0].to_int_clamped(0, radius)
  b = exact[1].to_int_clamped(0, radius - a)
  c = exact[2].to_int_clamped(0, radius - a - b)
  prove if adds_up { -0.0001 <= exact[0] - F32(a) <= 1.005 }
  prove if adds_up { -0.0001 <= exact[1] - F32(b) <= 1.005 }
  prove if adds_up { -0.0001 <= exact[2] - F32(c) <= 1.005 }

  var whole = [a, b, c]
  for unit in a + b + c..radius {
    invariant whole[0] >= 0 and whole[1] >= 0 and whole[2] >= 0
    invariant whole[0] + whole[1] + whole[2] == unit
    invariant if adds_up { is_rounding_of(whole, exact) }

    lost = [exact[0] - F32(whole[0]), exact[1] - F32(whole[1]), exact[2] - F32(whole[2])]
    most = if lost[0] >= max(lost[1], lost[2]) { 0 } else if lost[1] >= lost[2] { 1 } else { 2 }
    prove if adds_up { lost[0] + lost[1] + lost[2] >= 0.9 }
    prove if adds_up { lost[most] >= 0.25 }
    whole[most] += 1
  }

  whole
}

// Points are numbered ring by ring from the top, and then likewise from the bottom, with the
// horizon counted only once. Each ring starts at the front and turns to the left.
fn last_index(radius: Radius) -> u32 { u32(4 * radius * radius + 1) }

// A pole is ring 0, and ring n has 4n points.
fn points_inside(ring: Int) -> Int {
  if ring == 0 { 0 } else { 2 * ring * (ring - 1) + 1 }
}

fn index_of(point: Point, radius: Radius) -> Int {
  proved require point.is_on_grid(radius)
  claim 0 <= result <= last_index(radius)
  claim never panics

  ring = radius - point.up.abs()
  around = if point.left >= 0 { ring - point.front } else { 3 * ring + point.front }
  hemisphere = if point.up < 0 { points_inside(radius + 1) } else { 0 }
  hemisphere + points_inside(ring) + around
}

fn point_at(index: u32, radius: Radius) -> Point {
  require index <= last_index(radius)
  claim result.is_on_grid(radius) and index_of(result, radius) == index

  upper_points = points_inside(radius + 1)
  is_below = index >= upper_points
  from_pole = if is_below { index - upper_points } else { Int(index) }

  var ring = 0
  while ring < radius and points_inside(ring + 1) <= from_pole {
    invariant 0 <= ring <= radius and points_inside(ring) <= from_pole

    ring += 1
  }

  around = from_pole - points_inside(ring)
  front = if around <= 2 * ring { ring - around } else { around - 3 * ring }
  side = ring - front.abs()

  Point {
    front,
    left: if around <= 2 * ring { side } else { -side },
    up: if is_below { ring - radius } else { radius - ring },
  }
}
