// Charts for other tests to use.
import ./chart { Chart, Edges, Eye }
import ./passes { EdgePoint, Pass, Quiz }
import ./sea { Point }

pub const center = Point { x: 750, y: 75 }

// A patch of the usual shape, which is 280 wide and 380 tall.
pub const oval = [140, 149, 173, 190, 173, 149, 140, 149, 173, 190, 173, 149]

// A square that stands on its corner, with the fewest points that an outline can have.
pub const diamond = [150, 0, 0, 150, 0, 0, 150, 0, 0, 150, 0, 0]

// This one has room for a fish and the kelp, but not for a round prop.
pub const tight_diamond = [50, 0, 0, 50, 0, 0, 50, 0, 0, 50, 0, 0]

// A long patch that slopes at 30 degrees.
pub const slanted = [130, 220, 130, 85, 75, 85, 130, 220, 130, 85, 75, 85]

// A nearly round patch whose spokes start 12 units from its edge, as they may after a slow press.
// It lies on the side of the center that this spoke points to.
pub fn lopsided(spoke: Int) -> List<Int> {
  reaches = [270, 240, 150, 70, 25, 14, 12, 14, 25, 70, 150, 240]
  List.filled_by(12, i => reaches[(i - spoke).floor_mod(12)])
}

// A reach of 0 stands for a spoke that has no point.
pub fn edges_of(reaches: [Int]) -> Edges {
  quiz = Quiz { shown: :up, answered: some(:up) }
  List.filled_by(reaches.size, spoke => {
    if reaches[spoke] == 0 { return none }
    inward = Pass { spoke, heading: :inward, reach: reaches[spoke], quiz }
    EdgePoint.from_passes(inward, Pass { ..inward, heading: :outward })
  })
}

pub fn chart_of(eye: Eye, reaches: [Int]) -> Chart {
  Chart.from_edges(eye, center, edges_of(reaches)) else panic("the outline isn't closed")
}
