// The algebra behind seat.stet's lemma.
part of seat

// The foot of the perpendicular from (x, y) is `along / length` of the way along a side.
proof fn foot_is_in_reach(run: Int, rise: Int, x: Int, y: Int, distance: Int) {
  spec length = run * run + rise * rise
  spec along = run * x + rise * y
  spec across = run * y - rise * x
  spec dx = length * x - along * run
  spec dy = length * y - along * rise

  require across * across <= distance * distance * length

  claim dx * dx + dy * dy <= length * length * distance * distance

  // The way from the foot to the place is square to the side, so it's all in the cross product.
  prove dx * dx + dy * dy == length * (across * across)
}
