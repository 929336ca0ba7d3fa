// What a player would lose if a new map took the place of a saved one.
import ./chart { Chart }
import ./tricks { Trick }

pub fn has_fewer_points(chart: Chart, saved: Chart) -> Bool {
  claim result
    == (chart.edges.count(edge => edge is not none) < saved.edges.count(edge => edge is not none))

  chart.outline().size < saved.outline().size
}

// The tricks that the saved map has room for, and the new one hasn't.
pub fn lost_tricks(chart: Chart, saved: Chart) -> List<Trick> {
  claim every trick: Trick {
    result.has(trick)
      == (trick.cast(chart.outline()).is_empty() and not trick.cast(saved.outline()).is_empty())
  }

  Trick.all.filter(
    trick => trick.cast(chart.outline()).is_empty() and not trick.cast(saved.outline()).is_empty()
  )
}

pub fn is_poorer(chart: Chart, saved: Chart) -> Bool {
  has_fewer_points(chart, saved) or not lost_tricks(chart, saved).is_empty()
}
