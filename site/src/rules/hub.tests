import ./ruler
import ./samples { chart_of }

test "a cut is the distance to the outline, rounded up, and never more than 200" (x: u8, y: u8) {
  outline = chart_of(:right, samples.diamond).outline()
  place = Point { x: 750 + 2 * Int(x), y: 75 + Int(y) }
  distance = min(ruler.clearance(F64(place.x), F64(place.y), outline), 200.0)
  expect distance - 0.000001 <= F64(cut_at(place, outline)) < distance + 1.0
}
