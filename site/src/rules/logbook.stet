// The logbook keeps a separate record for each eye. It's all that the page saves of a dive.
import json { Json }
import ./chart { Chart, Eye }

// A chart knows which eye measured it, and can only ever be filed under that eye.
pub type Logbook { left: Chart? = none, right: Chart? = none }
  claim if @left is some(chart) { chart.eye == :left }
  claim if @right is some(chart) { chart.eye == :right }

pub Logbook is Json

pub fn Logbook.new() -> Logbook { Logbook {} }

pub fn Logbook.chart(self, eye: Eye) -> Chart? {
  claim if result is some(chart) { chart.eye == eye }

  match eye {
    :left => @left
    :right => @right
  }
}

pub fn Logbook.record(edit self, chart: Chart) {
  claim @chart(chart.eye) == some(chart)
  claim @chart(chart.eye.other()) == (old self).chart(chart.eye.other())

  match chart.eye {
    :left => @left = chart
    :right => @right = chart
  }
}

pub fn Logbook.forget(edit self, eye: Eye) {
  claim @chart(eye) is none
  claim @chart(eye.other()) == (old self).chart(eye.other())

  match eye {
    :left => @left = none
    :right => @right = none
  }
}
