// A chart as it's saved. A pass is saved without its spoke or its heading, since its place in the
// text gives both. So no text, even one that's edited by hand, can put a pass in the wrong place.
import json { Json }
import ./chart { Chart, Eye }
import ./passes { EdgePoint, Pass, Quiz, Reach }
import ./probe { Heading }
import ./sea { Point, Spoke, spoke_count }

// The saved text has always called a quiz a check.
data SavedPass { reach: Reach, check: Quiz }
data SavedPoint { inward: SavedPass, outward: SavedPass }
type SavedEdges = List<SavedPoint?> where it.size == spoke_count

pub type SavedChart { eye: Eye, center: Point, edges: SavedEdges }

pub SavedChart is Json

fn SavedPass.of(pass: Pass) -> SavedPass { SavedPass { reach: pass.reach, check: pass.quiz } }

fn SavedPoint.of(point: EdgePoint) -> SavedPoint {
  SavedPoint { inward: SavedPass.of(point.inward), outward: SavedPass.of(point.outward) }
}

pub fn SavedChart.of(chart: Chart) -> SavedChart {
  edges = chart.edges.map(edge => edge.map(SavedPoint.of))
  SavedChart { eye: chart.eye, center: chart.center, edges }
}

fn SavedPass.pass(self, spoke: Spoke, heading: Heading) -> Pass {
  Pass { spoke, heading, reach: @reach, quiz: @check }
}

fn SavedPoint.point(self, spoke: Spoke) -> EdgePoint? {
  EdgePoint.from_passes(@inward.pass(spoke, :inward), @outward.pass(spoke, :outward))
}

// Returns none if what was saved breaks a rule.
pub fn SavedChart.chart(self) -> Chart? {
  // Leaving the spokes and headings out loses nothing.
  claim every chart: Chart {
    if self == SavedChart.of(chart) { result == some(chart) }
  }

  var edges = List<EdgePoint?>()
  for spoke, edge in @edges {
    invariant every chart: Chart {
      if self == SavedChart.of(chart) { edges == chart.edges[..spoke] }
    }

    edges.push(if edge is some(saved) { try saved.point(spoke) } else { none })
  }

  Chart.from_edges(@eye, @center, edges)
}
