// A chart is the measured outline of one eye's blind patch.
import ./passes { EdgePoint }
import ./saved { SavedChart }
import ./sea { Point, goes_round, spoke_count }

pub type Eye = left | right

pub table Eye.other(self) -> Eye {
  :left  => :right
  :right => :left
}

// The point that was kept on each spoke, if any was.
pub type Edges = List<EdgePoint?> where it.size == spoke_count

// Whether each point is kept under the spoke that its passes ran along.
pub fn are_in_place(edges: Edges) -> Bool {
  claim result == every spoke, edge in edges {
    if edge is some(point) { point.inward.spoke == spoke and point.outward.spoke == spoke }
  }

  for spoke, edge in edges {
    if edge is some(point) and point.spoke() != spoke { return false }
  }

  true
}

// Whether the points go all the way round, with no gap of more than a quarter turn.
pub fn is_closed(edges: Edges) -> Bool {
  claim result == every spoke in 0..spoke_count {
    any ahead in 0..3 { edges[(spoke + ahead) % spoke_count] is not none }
  }

  goes_round(spoke => edges[spoke] is not none)
}

// The kept points in clockwise order. A spoke that has none is skipped, and never guessed at.
pub fn corners(center: Point, edges: Edges) -> List<Point> {
  claim result.size == edges.count(edge => edge is not none)
  claim every corner in result {
    any spoke in 0..spoke_count {
      edges[spoke] is some(edge) and corner == center.along(spoke, edge.reach())
    }
  }

  claim every spoke, edge in edges {
    if edge is some(point) { result.has(center.along(spoke, point.reach())) }
  }

  var found = List<Point>()
  for spoke, edge in edges {
    if edge is some(point) { found.push(center.along(spoke, point.reach())) }
  }

  found
}

pub type Chart { pub readonly eye: Eye, pub readonly center: Point, pub readonly edges: Edges }
  claim is_closed(@edges)
  claim are_in_place(@edges)
  claim @center.is_in_sea() and @center.x > 0

pub Chart is StandIn {
  fn stand_in(self) -> SavedChart { SavedChart.of(self) }
  fn from_stand_in(take saved: SavedChart) -> Chart? { saved.chart() }
}

pub fn Chart.from_edges(eye: Eye, center: Point, edges: Edges) -> Chart? {
  claim (result is not none)
    == (is_closed(edges) and are_in_place(edges) and center.is_in_sea() and center.x > 0)
  claim if result is some(chart) {
    chart.eye == eye and chart.center == center and chart.edges == edges
  }

  if not is_closed(edges) or not are_in_place(edges) { return none }
  if not center.is_in_sea() or center.x <= 0 { return none }
  Chart { eye, center, edges }
}

pub fn Chart.outline(self) -> List<Point> { corners(@center, @edges) }

// The middle of the outline. `center` is only where the spokes start, which a slow press in a sweep
// can put at its very edge.
pub fn Chart.middle(self) -> Point { middle_of(@outline()) }

pub fn middle_of(outline: [Point]) -> Point {
  (left, right) = range_of(outline.map(corner => corner.x))
  (top, bottom) = range_of(outline.map(corner => corner.y))
  Point { x: (left + right) / 2, y: (top + bottom) / 2 }
}

// How far out from the pearl the patch is. A map that's edited by hand can put it behind the pearl.
pub fn Chart.distance_out(self) -> Int { max(@middle().x, 1) }

pub fn range_of(numbers: [Int]) -> (Int, Int) {
  (some(least), some(most)) = (numbers.min(), numbers.max()) else panic("an outline has corners")
  (least, most)
}

fn Chart.area(self) -> F64 {
  outline = @outline()
  var doubled = 0
  for i, from in outline {
    to = outline[(i + 1) % outline.size]
    doubled += from.x * to.y - to.x * from.y
  }

  F64(doubled) / 2.0
}

// The page can't know how far away the player sits, so it takes the patch to be where most are.
const usual_degrees_from_gaze = 15.0
const moon_steradians = 0.000064

// About how many full moons have the same area as the patch, to the nearest ten.
pub fn Chart.moons(self) -> Int {
  angle = usual_degrees_from_gaze.to_radians()
  eye_distance = F64(@distance_out()) / angle.tan()
  steradians = @area() * angle.cos().powi(3) / eye_distance.powi(2)
  10 * (steradians / moon_steradians / 10.0).round().to_int_clamped()
}
