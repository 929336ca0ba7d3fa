// The logbook, as it's kept in this browser.
import router
import storage
import widgets/toasts
import ./rules/chart { Chart, Eye }
import ./rules/logbook { BetterMap, Logbook }

// Stet's own notice only shows for the first of several saves that fail, so a toast replaces it.
live saved =
  storage.slot("logbook", Logbook(), from_text: Logbook.from_saved_text, shows_notice: false)

// A toast that has a button goes when its action does, so each save takes back the last warning.
action warn_if_unsaved() {
  restart if running

  if not @saved.has_failed { return }
  warning = "Your changes couldn't be saved on this device."
  _ = await toasts.show_with_button(warning, "OK", kind: :error, duration: 0s)
}

task guard_unsaved_changes {
  run while @saved.has_failed

  await router.ask_before_leaving("Leave without saving?")
}

pub fn chart_for(eye: Eye) -> Chart? { @saved.value.chart(eye) }

// If the newest saved map is better, and isn't `given_up`, this saves nothing and returns that map.
pub fn record(chart: Chart, given_up: Chart?) -> Chart? {
  @saved.change(logbook => logbook.record(chart, given_up)) catch BetterMap(better) {
    return better.saved
  }

  warn_if_unsaved()
  none
}

pub fn forget(eye: Eye) {
  @saved.change(logbook => logbook.forget(eye))
  warn_if_unsaved()
}
