// Each eye holds on to its latest seat fit between visits to the tricks. What's kept is the whole
// check that gave the fit, so all that's claimed of a check is still true when it's taken up again.
import ./chart { Chart, Eye }
import ./seat { SeatFit }
import ./seat_check { SeatCheck }

pub type KeptFits { left: SeatCheck? = none, right: SeatCheck? = none }
  claim if @left is some(check) { check.saved.eye == :left and check.progress is :fitted(_) }
  claim if @right is some(check) { check.saved.eye == :right and check.progress is :fitted(_) }

pub fn KeptFits.new() -> KeptFits {
  claim every chart: Chart { result.fit_for(chart) is none }

  KeptFits {}
}

fn KeptFits.check_of(self, eye: Eye) -> SeatCheck? {
  match eye {
    :left => @left
    :right => @right
  }
}

// What this map's tricks open with. A fit is only good for the very map that it was made for.
pub fn KeptFits.check_for(self, chart: Chart) -> SeatCheck {
  claim result.saved == chart
  claim result.progress is :unchecked | :fitted(_)

  if @check_of(chart.eye) is some(check) and check.saved == chart {
    check
  } else {
    SeatCheck(chart)
  }
}

// This gives a fit even while the sea is of another size, since the eye still has it.
pub fn KeptFits.fit_for(self, chart: Chart) -> SeatFit? {
  claim if result is some(fit) { fit.saved == chart and fit.measured.eye == chart.eye }

  // A card never says one thing while the tricks open with another.
  claim @check_for(chart).progress == if result is some(fit) { :fitted(fit) } else { :unchecked }

  if @check_for(chart).progress is :fitted(fit) { fit } else { none }
}

// The player leaves the tricks with this check. Unless it has a fit, that eye is left with none.
pub fn KeptFits.keep(edit self, check: SeatCheck) {
  // Props are placed by the outline alone, so none has moved if the player comes straight back.
  claim @check_for(check.saved).outline() == check.outline()
  claim if check.progress is :fitted(_) { identical(@check_for(check.saved), check) }
  claim every chart: Chart {
    if chart.eye != check.saved.eye {
      identical(@check_for(chart), (old self).check_for(chart))
    } else if chart == check.saved and check.progress is :fitted(fit) {
      @fit_for(chart) == some(fit)
    } else {
      @fit_for(chart) is none
    }
  }

  @drop(check.saved.eye)
  if check.progress is not :fitted(_) { return }
  match check.saved.eye {
    :left => @left = check
    :right => @right = check
  }
}

pub fn KeptFits.drop(edit self, eye: Eye) {
  claim every chart: Chart {
    if chart.eye == eye {
      @fit_for(chart) is none
    } else {
      identical(@check_for(chart), (old self).check_for(chart))
    }
  }

  match eye {
    :left => @left = none
    :right => @right = none
  }
}
