// The screen on which a saved map is fitted to the player's seat.
import icons { Icon }
import widgets/shortcuts
import ./art/angler { draw_angler, draw_angler_shadow, draw_beacon, draw_lure }
import ./art/shrimp { draw_shrimp }
import ./art/water { draw_water }
import ./coaching { seat_briefing, seat_coaching, seat_figures }
import ./pass_controls { AnswerPad, Briefing, Input, PearlArrow, Tally, commands, random_arrow }
import ./rules/dive { Lure }
import ./rules/seat_check { SeatCheck }
import ./sound
import ./stage { Frame, Stage, sea_size }

// It takes this many places to go all the way round, if none has to be given up.
const fewest_places = 4

pub view Seating(edit check: SeatCheck, on.fit, on.back, on.remap, on.leave) {
  // Until then, `check` still holds the last one, and its fit.
  var has_begun = false
  var listener = shortcuts.Listener()
  live eye = @check.saved.eye
  live is_running = @check.progress is :measuring(_)
  live words = if @has_begun { seat_coaching(@check) } else { seat_briefing }
  live tune = if @check.progress is :measuring(dive) { sound.tune_for(dive) } else { [] }

  task chime {
    restart on @tune

    sound.play(@tune)
  }

  task end_when_left {
    loop {
      await Window.wait_for(["blur", "visibilitychange"])
      @check.end(:left_window)
    }
  }

  task end_when_resized {
    loop {
      await Window.wait_for(["resize"])
      @check.end(:window_resized)
    }
  }

  fn obey(input: Input) {
    match input {
      :report => @check.report(random_arrow())
      :answer(arrow) => @check.answer(arrow)
      :pause => @check.end(:stopped)
    }
  }

  fn press_key(event: KeyEvent) {
    // Otherwise Space belongs to whichever button has the focus.
    if not @is_running { return }
    if @listener.press(event, commands) is some(input) and not event.repeat { obey(input) }
  }

  fn start() {
    sound.wake()
    @check.resize(sea_size())
    if @has_begun { @check.try_again() } else { @check.begin() }
    @has_begun = true
  }

  fn run_frame(frame: Frame) {
    @check.resize(sea_size())
    @check.advance(frame.seconds)
    draw(frame, @check)
    if @has_begun and @check.progress is :fitted(_) { on.fit() }
  }

  <main class="screen" class.running={@is_running} tabindex="-1" on.keydown={press_key(event)}>
    <Stage
      eye={@eye}
      label="The shrimp, and the drifting lure"
      on.frame={run_frame(value)}
      on.pointerdown={if event.button == 0 { obey(:report) }}
    >
      <header class="bar" on.pointerdown={event.stop_propagation()}>
        <button class="ghost" on.click={on.leave()}><Icon name={icons.house}/>"Home"</button>
        <h1>"Finding your seat"</h1>
        <FitBadge check={@check}/>
        <sound.Switch/>
        if @is_running {
          <button class="ghost" on.click={obey(:pause)}>
            <Icon name={icons.circle_stop}/>"Stop"
          </button>
        }
      </header>
      if @has_begun {
        places = @check.places()
        <Tally lit={places} total={max(places + 1, fewest_places)} label="places measured"/>
      } else {
        <Briefing eye={@eye}/>
      }
      if @check.progress is :measuring(dive) { <PearlArrow dive={dive}/> }
      <div class="caption">
        <p role="status"><strong>{@words.headline}</strong><span>{@words.detail}</span></p>
        if @check.progress is :measuring(dive) {
          <AnswerPad dive={dive} on.answer={obey(:answer(value))}/>
        } else if not @has_begun or @check.offers_choices() {
          <div class="choices">
            <button class="primary" autofocus on.click={start()}>
              if @has_begun { "Try again" } else { "Begin" }
            </button>
            <button on.click={on.back()}>"Back to the tricks"</button>
            if @has_begun and @check.progress is :ended(:refused(_)) {
              <button on.click={on.remap()}>"Remap"</button>
            }
          </div>
        }
      </div>
    </Stage>
  </main>
}

pub view FitBadge(check: SeatCheck) {
  if check.fit_in_use() is some(fit) {
    <span class="badge primary">"Seat fit: {seat_figures(fit.seat)}"</span>
  } else {
    <span class="badge">"Saved map"</span>
  }
}

// No outline or place is drawn, since that would give away where to press.
fn draw(frame: Frame, check: SeatCheck) {
  pen = frame.pen
  draw_water(pen, 0.0)
  if check.progress is :measuring(dive) {
    draw_angler_shadow(pen, dive.lure())
    draw_lure(pen, dive.lure())
  } else {
    lure = Lure.at(check.saved.middle())
    draw_angler(pen, lure, frame.time)
    draw_beacon(pen, lure)
  }

  draw_shrimp(pen, frame.time)
}
