// How long the player takes over a press, and how slowly the lure has to drift for them.
import ./passes { widest_gap }

// The lure drifts on while the player reacts, so a usual delay is taken off every report.
pub const reaction_seconds = 0.35

// A press that was meant for a pass may come this long after the pass has ended.
pub const late_press = 2s

// Nothing changes for a player who's as quick as the first, and the second is the most that's
// allowed for.
const brisk_seconds = 0.5
const slowest_seconds = 1.0

// A slow player's passes use this share of the gap that they're allowed. It's high, since a lure
// that's slower than it has to be lets a very late press agree too.
const share_of_gap = 0.85

// `delays` has how long a press took in each pair of passes.
pub type Pace { delays: List<F64> = [], failed_searches: Int = 0 }

pub fn Pace.new() -> Pace { Pace {} }

// A slow hand makes the inward pass too short, and the outward one too long by as much.
pub fn Pace.note_pair(edit self, inward: Int, outward: Int, speed: F64) {
  delay = reaction_seconds + F64(outward - inward) / (2.0 * speed)

  // Otherwise the two presses can't have been for the same edge.
  if delay > 0.0 { @delays.push(delay) }
}

pub fn Pace.note_failed_search(edit self) { @failed_searches += 1 }

// It takes two pairs or more, so that one late press can't slow the lure.
pub fn Pace.is_known(self) -> Bool { @delays.size >= 2 }

// The time to allow for a press, which goes by the median.
pub fn Pace.seconds(self) -> F64 {
  if not @is_known() { return reaction_seconds }
  median = @delays.sorted()[(@delays.size - 1) / 2]
  if median > brisk_seconds { min(median, slowest_seconds) } else { reaction_seconds }
}

pub fn Pace.is_slow(self) -> Bool { @seconds() > reaction_seconds }

// A slow hand can spoil every search before any pair has shown that it's slow. So after two, a
// sweep drifts no farther during the slowest press than it otherwise does during a usual one.
pub fn Pace.sweep_speed(self, usual: F64) -> F64 {
  if @failed_searches < 2 { usual } else { usual * reaction_seconds / slowest_seconds }
}

// A speed at which this player's passes will agree, if the edge is this far along the spoke.
pub fn Pace.spoke_speed(self, usual: F64, reach: F64) -> F64 {
  if not @is_slow() { return usual }

  // Two passes meet the two-thirds rule if their gap is at most two fifths of their average.
  gap = share_of_gap * min(F64(widest_gap), 0.4 * reach)
  min(usual, gap / (2.0 * (@seconds() - reaction_seconds)))
}
