// The screen on which one eye is mapped.
import icons { Icon }
import router
import widgets/dialog
import widgets/shortcuts
import ./art/angler { draw_angler, draw_angler_shadow, draw_beacon, draw_lure }
import ./art/outline { draw_edge_marks }
import ./art/shrimp { draw_shrimp }
import ./art/water { draw_water }
import ./coaching { coaching, remap_question }
import ./pass_controls { AnswerPad, Briefing, Input, PearlArrow, Tally, commands, random_arrow }
import ./records
import ./rules/chart { Chart, Eye, corners }
import ./rules/dive { Dive }
import ./rules/sea { spoke_count }
import ./sound
import ./stage { Frame, Stage, sea_size }

pub view Diving(eye: Eye, on.keep_new: Chart, on.keep_old: Chart, on.leave) {
  var dive = Dive(eye)
  var is_cut_short = false
  var listener = shortcuts.Listener()
  live words = coaching(@dive)
  live kept = @dive.survey.point_count()
  live tune = sound.tune_for(@dive)

  task chime {
    restart on @tune

    sound.play(@tune)
  }

  // A pass means nothing if the player has looked at another window, or the sea has changed size.
  task pause_when_disturbed {
    loop {
      await Window.wait_for(["blur", "resize", "visibilitychange"])
      obey(:pause)
      @dive.resize(sea_size())
    }
  }

  task guard_points {
    run while @kept > 0

    await router.ask_before_leaving("Leave this dive?")
  }

  // A task ends with its screen, where an action or a handler would run on. So nothing is saved or
  // asked about once the player has left.
  claim never uses records.record except [save_map]

  task save_map {
    run while (@dive.phase is :finished or @is_cut_short) and not leave.running

    chart = @dive.survey.chart() else panic("a dive only ends once it has a chart")
    var better = records.record(chart, none)

    // A dive that ends by itself takes the player by surprise, and a late press mustn't answer.
    if better is not none and not @is_cut_short { await until not @dive.may_get_late_press() }

    // Another tab may save a map while the question is open, and then that one is asked about too.
    while better is some(saved) {
      question = remap_question(chart, saved)
      is_agreed = await dialog.confirm(
        question.headline,
        question.detail,
        accept: "Use the new map",
        decline: "Keep the old map",
        is_destructive: true,
      )

      if not is_agreed {
        on.keep_old(records.chart_for(eye) else saved)
        return
      }

      better = records.record(chart, saved)
    }

    on.keep_new(chart)
  }

  fn obey(input: Input) {
    match input {
      :report => @dive.report(random_arrow())
      :answer(arrow) => @dive.answer(arrow)
      :pause => @dive.pause(:resting)
    }
  }

  fn press_key(event: KeyEvent) {
    // During a pause, Space belongs to whichever button has the focus.
    if not @dive.is_running() { return }
    if @listener.press(event, commands) is some(input) and not event.repeat { obey(input) }
  }

  fn resume() {
    sound.wake()
    @dive.resize(sea_size())
    @dive.resume()
  }

  action leave() {
    skip if running

    obey(:pause)
    if @kept > 0 {
      detail = "You'll lose its {@kept.with_noun("edge point", "edge points")}."
      if not await dialog.confirm("Leave this dive?", detail, accept: "Leave", decline: "Stay") {
        return
      }
    }

    await on.leave()
  }

  fn run_frame(frame: Frame) {
    @dive.resize(sea_size())
    @dive.advance(frame.seconds)
    draw(frame, @dive)
  }

  <main
    class="screen"
    class.running={@dive.is_running()}
    tabindex="-1"
    on.keydown={press_key(event)}
  >
    <Stage
      eye={eye}
      label="The shrimp, and the drifting lure"
      on.frame={run_frame(value)}
      on.pointerdown={if event.button == 0 { obey(:report) }}
    >
      <header class="bar" on.pointerdown={event.stop_propagation()}>
        <button class="ghost" on.click={leave()}><Icon name={icons.house}/>"Home"</button>
        <h1>"Mapping your {eye.name} eye"</h1>
        <sound.Switch/>
        if @dive.is_running() {
          <button class="ghost" on.click={obey(:pause)}><Icon name={icons.pause}/>"Pause"</button>
        }
      </header>
      if @dive.phase is :paused(:briefing) {
        <Briefing eye={eye}/>
      } else {
        <Tally lit={@kept} total={spoke_count} label="edge points kept"/>
      }
      <PearlArrow dive={@dive}/>
      <div class="caption">
        <p role="status"><strong>{@words.headline}</strong><span>{@words.detail}</span></p>
        <AnswerPad dive={@dive} on.answer={obey(:answer(value))}/>
        if @dive.phase is :paused(reason) and @dive.offers_choices() {
          <div class="choices">
            if @dive.has_changed_size() {
              // This drops the points, so it isn't given the focus, where Space would choose it.
              <button class="primary" on.click={@dive.start_again()}>"Start again"</button>
            } else {
              <button class="primary" autofocus on.click={resume()}>
                if reason == :briefing { "Begin" } else { "Carry on" }
              </button>
            }
            if @dive.survey.chart() is not none {
              <button on.click={@is_cut_short = true}>"Finish with {@kept} points"</button>
            }
          </div>
        }
      </div>
    </Stage>
  </main>
}

// The backdrop is frozen, so that nothing out there moves but the anglerfish.
fn draw(frame: Frame, dive: Dive) {
  (pen, lure) = (frame.pen, dive.lure())
  draw_water(pen, 0.0)
  if dive.is_running() {
    draw_angler_shadow(pen, lure)
    draw_lure(pen, lure)
  } else {
    // The points only show during a pause, since they'd give away where to press.
    draw_angler(pen, lure, frame.time)
    if dive.survey.center() is some(center) {
      draw_edge_marks(pen, corners(center, dive.survey.edges()))
    }

    draw_beacon(pen, lure)
  }

  draw_shrimp(pen, frame.time)
}
