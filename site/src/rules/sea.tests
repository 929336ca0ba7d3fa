const origin = Point { x: 0, y: 0 }

test "the spokes are thirty degrees apart, and distances along them are true" {
  spoke = each(0..spoke_count)
  point = origin.along(spoke, 650)
  degrees = F64(point.y).atan2(F64(point.x)).to_degrees().floor_mod(360.0)
  expect degrees.is_near(F64(30 * spoke), 0.6)
  expect origin.distance_to(point) == 650.0
}

test "a spoke is cut short at the shore" {
  expect origin.along_in_sea(3, 100) == Point { x: 0, y: 100 }
  expect origin.along_in_sea(3, 1000) == Point { x: 0, y: 480 }
  expect origin.along_in_sea(9, 1000) == Point { x: 0, y: -380 }
}
