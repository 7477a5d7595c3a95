part of directions

proof fn point_reads_back(point: Point, radius: Radius) {
  require point.is_on_grid(radius)
  claim point_at(u32(index_of(point, radius)), radius) == point

  indexes_differ(point, point_at(u32(index_of(point, radius)), radius), radius)
}

proof fn indexes_differ(a: Point, b: Point, radius: Radius) {
  require a.is_on_grid(radius), b.is_on_grid(radius), index_of(a, radius) == index_of(b, radius)
  claim a == b

  (a_ring, b_ring) = (radius - a.up.abs(), radius - b.up.abs())
  rings_follow(a_ring, b_ring)
  rings_follow(b_ring, a_ring)
  rings_follow(a_ring, radius + 1)
  rings_follow(b_ring, radius + 1)
}

proof fn rings_follow(inner: Int, outer: Int) {
  require 0 <= inner <= 32, 0 <= outer <= 32
  claim points_inside(inner) >= 0
  claim if inner < outer {
    points_inside(inner) + max(4 * inner, 1) <= points_inside(outer)
  }
}

spec fn adds_up_to(shares: [F32; 3], radius: Radius) -> Bool {
  0.0 <= shares[0] <= 32.0
    and 0.0 <= shares[1] <= 32.0
    and 0.0 <= shares[2] <= 32.0
    and (shares[0] + shares[1] + shares[2] - F32(radius)).abs() <= 0.001
}

spec fn is_rounding_of(whole: [Int; 3], exact: [F32; 3]) -> Bool {
  is_within_step(whole[0], exact[0])
    and is_within_step(whole[1], exact[1])
    and is_within_step(whole[2], exact[2])
}

proof fn shares_add_up(a: F32, b: F32, c: F32, radius: Radius) {
  spec total = a + b + c

  require 0.0 <= a, 0.0 <= b, 0.0 <= c, 1e-20 <= a + b + c <= 1e20

  claim adds_up_to(
    [a / total * F32(radius), b / total * F32(radius), c / total * F32(radius)],
    radius,
  )

  prove a <= 1e20 and b <= 1e20 and c <= 1e20
}
