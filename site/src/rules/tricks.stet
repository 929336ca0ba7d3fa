// The tricks that can be staged in a measured patch, and their timing.
import ./margin { keeps_margin }
import ./props { HiddenProp, Prop, hide }
import ./sea { Point }

pub table Trick | label: Str {
  line_up       | "Line up"
  fish          | "Swallow a fish"
  kelp          | "Mend the kelp"
  shoal         | "Close the shoal"
  jelly         | "Gild the jelly"
}

pub fn Trick.next(self) -> Trick { Trick.all[(Int(self) + 1) % Trick.all.size] }

fn Trick.props(self) -> List<Prop> {
  match self {
    :line_up => [:lure]
    :fish => [:clownfish, :angelfish, :pufferfish]
    :kelp => [:kelp_gap]
    :shoal => [:starfish]
    :jelly => [:jelly_heart]
  }
}

// The trick's props that there's room for. Any other is left out.
pub fn Trick.cast(self, outline: [Point]) -> List<HiddenProp> {
  claim every hidden in result { keeps_margin(hidden.footprint, outline) }
  claim every hidden in result { hidden.outline == outline }

  var cast = List<HiddenProp>()
  for prop in @props() {
    if hide(prop, outline) is some(hidden) { cast.push(hidden) }
  }

  cast
}

const swim_seconds = 3.0
const hidden_seconds = 4.0
const turn_seconds = swim_seconds + hidden_seconds + swim_seconds

// The props take turns, over and over.
pub fn on_stage(cast: [HiddenProp], seconds: F64) -> HiddenProp? {
  if cast.is_empty() { return none }
  cast[(seconds / turn_seconds).to_int_clamped(0) % cast.size]
}

// How far a fish is through its turn. It swims in from -1, rests in its hiding place at exactly 0,
// and swims off to 1.
pub fn journey(seconds: F64) -> F64 {
  from_middle = seconds.floor_mod(turn_seconds) - turn_seconds / 2.0
  swum = max(from_middle.abs() - hidden_seconds / 2.0, 0.0) / swim_seconds
  (swum * swum).copysign(from_middle)
}
