// The logbook, as it's kept in this browser.
import router
import storage
import ./rules/chart { Chart, Eye }
import ./rules/logbook { Logbook }

// Stet's own notice only shows for the first of several saves that fail, so this file draws one.
live saved =
  storage.slot("logbook", Logbook(), from_text: Logbook.from_saved_text, shows_notice: false)

var is_warning = false

task guard_unsaved_changes {
  run while @saved.has_failed

  await router.ask_before_leaving("Leave without saving?")
}

pub fn chart_for(eye: Eye) -> Chart? { @saved.value.chart(eye) }

pub fn record(chart: Chart) {
  @saved.change(logbook => logbook.record(chart))
  @is_warning = @saved.has_failed
}

pub fn forget(eye: Eye) {
  @saved.change(logbook => logbook.forget(eye))
  @is_warning = @saved.has_failed
}

pub view UnsavedWarning() {
  if @is_warning {
    <div class="unsaved" role="alert">
      <span>"Your changes couldn't be saved on this device."</span>
      <button class="small" on.click={@is_warning = false}>"Dismiss"</button>
    </div>
  }
}
