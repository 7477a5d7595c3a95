part of directions

proof fn point_reads_back(point: Point, radius: Radius) {
  require point.is_on_grid(radius)
  claim point_at(u32(index_of(point, radius)), radius) == point

  indexes_differ(point, point_at(u32(index_of(point, radius)), radius), radius)
}

proof fn indexes_differ(a: Point, b: Point, radius: Radius) {
  require a.is_on_grid(radius), b.is_on_grid(radius), index_of(a, radius) == index_of(b, radius)
  claim a == b

  (a_ring, b_ring) = (radius - a.up.abs(), radius - b.up.abs())
  rings_follow(a_ring, b_ring)
  rings_follow(b_ring, a_ring)
  rings_follow(a_ring, radius + 1)
  rings_follow(b_ring, radius + 1)
  prove (a.up < 0) == (b.up < 0)
  prove a_ring == b_ring
}

proof fn rings_follow(inner: Int, outer: Int) {
  require 0 <= inner <= 32, 0 <= outer <= 32
  claim points_inside(inner) >= 0
  claim if inner < outer {
    points_inside(inner) + max(4 * inner, 1) <= points_inside(outer)
  }
}
