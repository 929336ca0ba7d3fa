// A hub is where a seat check's spokes start. Its places have to go all the way round that, and yet
// none may be far outside the outline. So if one of the map's sides cuts off much of the patch, the
// hub moves away from that side, until two spokes can straddle it.
import math { tau }
import ./attempt { spoke_order }
import ./rim { Rim }
import ./sea { Point, Spoke, goes_round, spoke_count }
import ./seat { Seat, is_near }

// A place may lie 50 units outside the outline, and a cut is only a guess at how far out it will
// be. So a hub moves for a cut that's more than safe, and until that's slight. A risky spoke is put
// off.
const slight_cut = 20.0
const safe_cut = 30.0
const risky_cut = 40.0

// How far a hub may be from the middle, as shares of the radius, and in how many directions.
const shares = [0.15, 0.3, 0.45, 0.6, 0.7, 0.8]
const directions = 24

// A spoke by the edge is short, and its passes seldom agree. So a hub that's right on the edge is
// taken to be as bad as this much more of a cut.
const cost_of_edge = 30.0

// A cut this deep is four times what a fit allows, so any deeper one counts as just this much.
const deepest_cut = 200
const shallower_cuts = List.filled_by(deepest_cut, units => units)

// How far a place is from the outline, rounded up to a whole unit. A fit's places are judged by
// `is_near`, which only says yes or no. So to measure as it will, this finds its least yes.
fn cut_at(place: Point, outline: [Point]) -> Int {
  shallower_cuts.partition_point(units => not is_near(place, outline, units))
}

// `cuts` has how far outside the outline each spoke is likely to meet the edge.
pub type Hub { pub readonly center: Point, share: F64, cuts: List<F64> }

// The hub that's this share of the way from the rim's middle to its edge, as seen from a seat.
fn Hub.of(rim: Rim, seat: Seat, share: F64, angle: F64) -> Hub {
  start = rim.oval.point(share, angle)
  cuts = List.filled_by(spoke_count, spoke => {
    place = rim.point(start, tau * F64(spoke) / F64(spoke_count) - seat.angle())
    seat.scale() * F64(cut_at(place, rim.outline))
  })

  Hub { center: seat.carry(start), share, cuts }
}

pub fn Hub.middle(rim: Rim, seat: Seat) -> Hub { Hub.of(rim, seat, 0.0, 0.0) }

// It's none if the seat puts them all where no chart can have its center.
pub fn Hub.best(rim: Rim, seat: Seat, farthest_share: F64) -> Hub? {
  var hubs: List<Hub> = [Hub.middle(rim, seat)]
  if not hubs[0].is_safe() {
    for share in shares.filter(it => it <= farthest_share) {
      for i in 0..directions {
        hubs.push(Hub.of(rim, seat, share, tau * F64(i) / F64(directions)))
      }
    }
  }

  hubs.retain(hub => hub.center.is_in_sea() and hub.center.x > 0)
  hubs.min_by(hub => max(hub.worst_cut(), slight_cut) + cost_of_edge * hub.share)
}

fn Hub.worst_cut(self) -> F64 {
  @first_spokes().map(spoke => @cuts[spoke]).max() else panic("some spokes go round")
}

pub fn Hub.is_safe(self) -> Bool { @worst_cut() <= safe_cut }

// As few spokes as go all the way round. They're the usual four, unless one of those meets the
// outline in the middle of a long side.
pub fn Hub.first_spokes(self) -> List<Spoke> {
  worst_first = spoke_order.reversed().sorted_by(spoke => -max(@cuts[spoke], safe_cut))
  var spokes = spoke_order
  for spoke in worst_first {
    rest = spokes.filter(other => other != spoke)
    if goes_round(other => rest.has(other)) { spokes = rest }
  }

  spokes
}

// The spokes whose places could get the fit refused, and that the first ones can do without.
pub fn Hub.risky_spokes(self) -> List<Spoke> {
  limit = max(@worst_cut(), risky_cut)
  spoke_order.filter(spoke => @cuts[spoke] > limit)
}
