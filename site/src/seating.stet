// The screen on which a saved map is fitted to the player's seat.
import icons { Icon }
import ./coaching { seat_briefing, seat_coaching, seat_figures }
import ./pass_screen { Briefing, PassScreen, Tally, draw_pass, draw_rest }
import ./rules/dive { Lure }
import ./rules/seat_check { SeatCheck }
import ./sound
import ./stage { Frame, sea_size }

// It takes this many places to go all the way round, if none has to be given up.
const fewest_places = 4

pub view Seating(edit check: SeatCheck, on.fit, on.back, on.remap, on.leave) {
  // Until then, `check` still holds the last one, and its fit.
  var has_begun = false
  live eye = @check.saved.eye
  live words = if @has_begun { seat_coaching(@check) } else { seat_briefing }

  task end_when_left {
    loop {
      await Window.wait_for(["blur", "visibilitychange"])
      @check.end(:left_window)
    }
  }

  task end_when_resized {
    loop {
      await Window.wait_for(["resize"])
      @check.end(:window_resized)
    }
  }

  fn start() {
    sound.wake()
    @check.resize(sea_size())
    if @has_begun { @check.try_again() } else { @check.begin() }
    @has_begun = true
  }

  fn run_frame(frame: Frame) {
    @check.resize(sea_size())
    @check.advance(frame.seconds)
    if @check.progress is :measuring(dive) {
      draw_pass(frame, dive.lure())
    } else {
      draw_rest(frame, Lure.at(@check.saved.middle()))
    }

    if @has_begun and @check.progress is :fitted(_) { on.fit() }
  }

  <PassScreen
    eye={@eye}
    title="Finding your seat"
    words={@words}
    running={if @check.progress is :measuring(dive) { dive } else { none }}
    on.frame={run_frame(value)}
    on.report={@check.report(value)}
    on.answer={@check.answer(value)}
    on.stop={@check.end(:stopped)}
    on.leave={on.leave()}
  >
    view badge() { <FitBadge check={@check}/> }
    view stop_label() { <Icon name={icons.circle_stop}/>"Stop" }
    view above_shrimp() {
      if @has_begun {
        places = @check.places()
        <Tally lit={places} total={max(places + 1, fewest_places)} label="places measured"/>
      } else {
        <Briefing eye={@eye}/>
      }
    }
    if not @has_begun or @check.offers_choices() {
      <div class="choices">
        <button class="primary" autofocus on.click={start()}>
          if @has_begun { "Try again" } else { "Begin" }
        </button>
        <button on.click={on.back()}>"Back to the tricks"</button>
        if @has_begun and @check.progress is :ended(:refused(_)) {
          <button on.click={on.remap()}>"Remap"</button>
        }
      </div>
    }
  </PassScreen>
}

pub view FitBadge(check: SeatCheck) {
  if check.fit_in_use() is some(fit) {
    <span class="badge primary">"Seat fit: {seat_figures(fit.seat)}"</span>
  } else {
    <span class="badge">"Saved map"</span>
  }
}
