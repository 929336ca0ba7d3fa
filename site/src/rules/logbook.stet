// The logbook keeps a separate record for each eye. It's all that the page saves of a dive.
import json { Json }
import ./chart { Chart, Eye }
import ./remap { is_poorer }

// A chart knows which eye measured it, and can only ever be filed under that eye.
pub type Logbook { left: Chart? = none, right: Chart? = none }
  claim if @left is some(chart) { chart.eye == :left }
  claim if @right is some(chart) { chart.eye == :right }

pub Logbook is Json

pub fn Logbook.new() -> Logbook { Logbook {} }

data SavedRecords is Json { left: json.RawJson? = none, right: json.RawJson? = none }

pub fn Logbook.from_saved_text(text: Str) -> Logbook? {
  if json.try_decode<Logbook>(text) is some(whole) { return whole }

  // Each eye's record is read by itself, so that a damaged one doesn't take the other with it.
  records = try json.try_decode<SavedRecords>(text)
  left = SavedRecords { left: records.left }.logbook()?.left
  right = SavedRecords { right: records.right }.logbook()?.right
  Logbook { left, right }
}

fn SavedRecords.logbook(self) -> Logbook? {
  json.decode_saved<Logbook>(json.encode(self)) catch _ { none }
}

pub fn Logbook.chart(self, eye: Eye) -> Chart? {
  claim if result is some(chart) { chart.eye == eye }

  match eye {
    :left => @left
    :right => @right
  }
}

pub data BetterMap { saved: Chart }

// A poorer map only replaces a better one if that's the very one that the player has given up.
pub fn Logbook.record(edit self, chart: Chart, given_up: Chart? = none) {
  spec before = (old self).chart(chart.eye)
  claim fails == (before is some(saved) and is_poorer(chart, saved) and given_up != before)
  claim if fails { identical(self, old self) } else { @chart(chart.eye) == some(chart) }
  claim @chart(chart.eye.other()) == (old self).chart(chart.eye.other())

  if @chart(chart.eye) is some(saved) and given_up != some(saved) and is_poorer(chart, saved) {
    fail BetterMap { saved }
  }

  match chart.eye {
    :left => @left = chart
    :right => @right = chart
  }
}

pub fn Logbook.forget(edit self, eye: Eye) {
  claim @chart(eye) is none
  claim @chart(eye.other()) == (old self).chart(eye.other())

  match eye {
    :left => @left = none
    :right => @right = none
  }
}
