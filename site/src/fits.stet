// The seat fits that this tab holds. They're never saved, so a reload ends them.
import ./rules/chart { Chart, Eye }
import ./rules/kept_fits { KeptFits }
import ./rules/seat { SeatFit }
import ./rules/seat_check { SeatCheck }

var kept = KeptFits()

pub fn check_for(chart: Chart) -> SeatCheck { @kept.check_for(chart) }

pub fn fit_for(chart: Chart) -> SeatFit? { @kept.fit_for(chart) }

pub fn keep(check: SeatCheck) {
  claim never uses Storage

  @kept.keep(check)
}

pub fn drop(eye: Eye) {
  claim never uses Storage

  @kept.drop(eye)
}
