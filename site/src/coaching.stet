// What the shrimp says during a dive or a seat check, and during the tricks.
import ./rules/chart { Chart, Eye }
import ./rules/dive { Dive, Pause }
import ./rules/props { Prop }
import ./rules/remap { has_fewer_points, lost_tricks }
import ./rules/seat { Seat }
import ./rules/seat_check { Ending, SeatCheck }
import ./rules/tracing { Outcome }

pub data Words { headline: Text, detail: Text }

const lean_advice = "Lean in or out until her green light is gone, then hold your head still."

pub fn coaching(dive: Dive) -> Words {
  match dive.phase {
    :paused(_) if dive.has_changed_size() => Words {
      headline: "The sea has changed size",
      detail: "Put the window back, or pinch back, to keep your points. Or start again.",
    }
    :paused(reason) => Words { headline: pause_headline(reason), detail: advice(dive, reason) }
    :asking(_, _) => Words { headline: "Which way did it point?", detail: "" }
    :finished => Words { headline: "All done", detail: "" }
    :drifting([_, ..]) => Words { headline: "Press when the light is back", detail: "" }
    else => {
      is_hidden = dive.survey.probe()?.heading == :outward
      Words {
        headline: if is_hidden {
          "Press when the light is back"
        } else {
          "Press when the light goes"
        },
        detail: if dive.last_outcome is some(outcome) {
          verdict(outcome)
        } else {
          "Eye on my pearl."
        },
      }
    }
  }
}

table verdict(outcome: Outcome) -> Str {
  :crossed      => "Found it. Keep watching my pearl."
  :half_traced  => "Now she drifts out again."
  :kept         => "Those two agreed. Point kept."
  :disagreed    => "Those two disagreed, so no point."
  :arrow_missed => "You missed my arrow, so that pass is discarded."
  :unreported   => "You didn't press, so that pass is skipped."
}

table pause_headline(reason: Pause) -> Str {
  :briefing       => "Look at my pearl"
  :resting        => "Paused"
  :never_vanished => "The light never went"
  :never_returned => "The light never came back"
  :struggling     => "Have a blink"
  :lost           => "I've lost the patch"
}

fn advice(dive: Dive, reason: Pause) -> Text {
  remark = match reason {
    :briefing => ""
    :resting => "Keep your head still. Only if it has moved, lean until her green light is gone."
    :never_vanished => "Is your {dive.survey.eye.other().name} eye covered?"
    :never_returned => "You may be too far from the screen."
    :struggling => "The last few passes didn't count. Keep your head still."
    :lost => "Keep your head still, and we'll start the search again."
  }

  if not reason.asks_to_lean { return remark }
  "{remark} {lean_advice}".trim()
}

pub const seat_briefing = Words { headline: pause_headline(:briefing), detail: lean_advice }

pub fn seat_coaching(check: SeatCheck) -> Words {
  match check.progress {
    :measuring(dive) => coaching(dive)
    :ended(ending) => Words {
      headline: ending_headline(ending),
      detail: cause(ending, check.saved.eye),
    }
    :unchecked | :fitted(_) => Words { headline: "All done", detail: "" }
  }
}

fn ending_headline(ending: Ending) -> Str {
  match ending {
    :stopped | :left_window | :window_resized | :sea_resized => "The check has ended"
    :paused(reason) => pause_headline(reason)
    :refused(:place_inside | :place_outside) => "This doesn't match the map"
    :refused(:out_of_sea) => "That runs out of the sea"
  }
}

fn cause(ending: Ending, eye: Eye) -> Text {
  match ending {
    :stopped => "You stopped it, so its places are dropped."
    :left_window => "You left the window, so its places are dropped."
    :window_resized => "The window changed size, so its places are dropped."
    :sea_resized => "The sea changed size, so its places are dropped."
    :paused(:never_vanished) =>
      "Is your {eye.other().name} eye covered? Lean until her green light is gone."
    :paused(:never_returned) =>
      "You may be too far from the screen. Lean until her green light is gone."
    :paused(_) => "Too many passes didn't count, so the check has ended."
    :refused(:place_inside) => "I found your edge too far inside the outline."
    :refused(:place_outside) => "I found your edge too far outside the outline."
    :refused(:out_of_sea) =>
      "The outline wouldn't all be in the sea from there. Try sitting nearer."
  }
}

pub fn seat_figures(seat: Seat) -> Text {
  degrees = seat.degrees()
  way = if degrees > 0 { " down" } else if degrees < 0 { " up" } else { "" }
  "{seat.percent()}%, turned {degrees.abs()}°{way}"
}

pub fn seat_news(seat: Seat) -> Words {
  Words { headline: "Found your seat!", detail: "Your patch is at {seat_figures(seat)}." }
}

pub const resized_news = Words {
  headline: "The sea has changed size",
  detail: "Put the window back, or pinch back, to use your seat fit.",
}

// Asks whether a poorer map should replace a saved one, and says how it's poorer.
pub fn remap_question(chart: Chart, saved: Chart) -> Words {
  var faults = List<Text>()
  if has_fewer_points(chart, saved) { faults.push("fewer points") }
  lost = lost_tricks(chart, saved).map(trick => "“{trick.label}”")
  if not lost.is_empty() { faults.push("no room for {lost.join(" or ")}") }

  (count, saved_count) = (chart.outline().size, saved.outline().size)
  Words {
    headline: "Replace your {chart.eye.name} eye's map?",
    detail: "The new map has {faults.join(", and ")}. "
      + "It has {count} points, and the old one has {saved_count}.",
  }
}

pub fn celebration(chart: Chart) -> Words {
  Words {
    headline: "Hooray, a new map!",
    detail: "{chart.outline().size} points, and room for about {chart.moons()} full moons.",
  }
}

// `prop` is none if the patch had no room for any of the trick's props.
pub fn patter(eye: Eye, prop: Prop?, is_resting: Bool = true) -> Words {
  star = prop else return Words {
    headline: "No room for this one",
    detail: "This outline is too tight to hide it safely. Try mapping the eye again.",
  }

  match star {
    :lure => Words {
      headline: "There's your blind patch",
      detail: "Cover your {eye.other().name} eye, watch my pearl, and lean until her light goes.",
    }
    :kelp_gap => Words {
      headline: "Is the kelp whole?",
      detail: "A crab has cut it in two. Watch my pearl, and your brain joins the ends.",
    }
    :starfish => Words {
      headline: "Only minnows?",
      detail: "A starfish has barged in. Watch my pearl, and the shoal closes over it.",
    }
    :jelly_heart => Words {
      headline: "Gold all through?",
      detail: "This jelly has a purple heart. Watch my pearl, and your brain paints it over.",
    }
    _ if is_resting => Words { headline: "Gulp!", detail: "The {star.name} is still there. Peek!" }
    else => Words { headline: "Eye on my pearl", detail: "The {star.name} is swimming by." }
  }
}
