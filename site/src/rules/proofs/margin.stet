// The algebra behind margin.stet's two lemmas.
part of margin

spec fn Place.is_clear(self, from: Point, to: Point) -> Bool {
  (depth, least) = (@side(from, to), margin * @per)
  depth > 0 and depth * depth >= squared_distance(from, to) * (least * least)
}

// A place between three corners is at least as deep as the shallowest of them.
proof fn mix_is_clear(a: Point, b: Point, c: Point, mix: Mix, from: Point, to: Point) {
  require is_clear(a, from, to) and is_clear(b, from, to) and is_clear(c, from, to)
  require mix.is_valid()
  claim mix.of(a, b, c).is_clear(from, to)

  place = mix.of(a, b, c)
  (depth_a, depth_b, depth_c) = (side(a, from, to), side(b, from, to), side(c, from, to))
  shallowest = min(depth_a, min(depth_b, depth_c))
  prove place.side(from, to) == mix.first * depth_a + mix.second * depth_b + mix.third * depth_c
  squaring_keeps_order(place.per * shallowest, place.side(from, to))
}

proof fn clear_place_is_apart(place: Place, from: Point, to: Point, seen: Place) {
  require place.is_clear(from, to) and seen.side(from, to) <= 0 and seen.per == place.per
  claim place.is_apart_from(seen, margin)

  (run, rise) = (to.x - from.x, to.y - from.y)
  (dx, dy, least) = (place.x - seen.x, place.y - seen.y, margin * place.per)
  squaring_keeps_order(place.side(from, to), run * dy - rise * dx)
  cauchy_schwarz(run, rise, dx, dy)
  factor_cancels(squared_distance(from, to), least * least, dx * dx + dy * dy)
}

proof fn squaring_keeps_order(small: Int, large: Int) {
  require 0 <= small <= large
  claim small * small <= large * large
}

proof fn cauchy_schwarz(a: Int, b: Int, x: Int, y: Int) {
  claim (a * y - b * x) * (a * y - b * x) <= (a * a + b * b) * (x * x + y * y)

  prove (a * x + b * y) * (a * x + b * y) >= 0
}

proof fn factor_cancels(factor: Int, small: Int, large: Int) {
  require factor > 0 and factor * small <= factor * large
  claim small <= large
}
