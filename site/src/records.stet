// The logbook, as it's kept in this browser.
import storage
import ./rules/chart { Chart, Eye }
import ./rules/logbook { Logbook }

live saved = storage.slot("logbook", Logbook())

pub fn chart_for(eye: Eye) -> Chart? { @saved.value.chart(eye) }

pub fn record(chart: Chart) { @saved.change(logbook => logbook.record(chart)) }

pub fn forget(eye: Eye) { @saved.change(logbook => logbook.forget(eye)) }
