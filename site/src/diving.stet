// The screen on which one eye is mapped.
import icons { Icon }
import router
import widgets/dialog
import ./coaching { coaching, remap_question }
import ./pass_screen { Briefing, PassScreen, Tally, draw_pass, draw_rest }
import ./records
import ./rules/chart { Chart, Eye, corners }
import ./rules/dive { Dive }
import ./rules/sea { spoke_count }
import ./sound
import ./stage { Frame, sea_size }

pub view Diving(eye: Eye, on.keep_new: Chart, on.keep_old: Chart, on.leave) {
  var dive = Dive(eye)
  var is_cut_short = false
  live words = coaching(@dive)
  live kept = @dive.survey.point_count()

  // A pass means nothing if the player has looked at another window, or the sea has changed size.
  task pause_when_disturbed {
    loop {
      await Window.wait_for(["blur", "resize", "visibilitychange"])
      @dive.pause(:resting)
      @dive.resize(sea_size())
    }
  }

  task guard_points {
    run while @kept > 0

    await router.ask_before_leaving("Leave this dive?")
  }

  // A task ends with its screen, where an action or a handler would run on. So nothing is saved or
  // asked about once the player has left.
  claim never uses records.record except [save_map]

  task save_map {
    run while (@dive.phase is :finished or @is_cut_short) and not leave.running

    chart = @dive.survey.chart() else panic("a dive only ends once it has a chart")
    var better = records.record(chart, none)

    // A dive that ends by itself takes the player by surprise, and a late press mustn't answer.
    if better is not none and not @is_cut_short { await until not @dive.may_get_late_press() }

    // Another tab may save a map while the question is open, and then that one is asked about too.
    while better is some(saved) {
      question = remap_question(chart, saved)
      is_agreed = await dialog.confirm(
        question.headline,
        question.detail,
        accept: "Use the new map",
        decline: "Keep the old map",
        is_destructive: true,
      )

      if not is_agreed {
        on.keep_old(records.chart_for(eye) else saved)
        return
      }

      better = records.record(chart, saved)
    }

    on.keep_new(chart)
  }

  fn resume() {
    sound.wake()
    @dive.resize(sea_size())
    @dive.resume()
  }

  action leave() {
    skip if running

    @dive.pause(:resting)
    if @kept > 0 {
      detail = "You'll lose its {@kept.with_noun("edge point", "edge points")}."
      if not await dialog.confirm("Leave this dive?", detail, accept: "Leave", decline: "Stay") {
        return
      }
    }

    await on.leave()
  }

  fn run_frame(frame: Frame) {
    @dive.resize(sea_size())
    @dive.advance(frame.seconds)
    if @dive.is_running() {
      draw_pass(frame, @dive.lure())
    } else {
      points = @dive.survey.center().map(center => corners(center, @dive.survey.edges())) else []
      draw_rest(frame, @dive.lure(), points)
    }
  }

  <PassScreen
    eye={eye}
    title="Mapping your {eye.name} eye"
    words={@words}
    running={if @dive.is_running() { @dive } else { none }}
    on.frame={run_frame(value)}
    on.report={@dive.report(value)}
    on.answer={@dive.answer(value)}
    on.stop={@dive.pause(:resting)}
    on.leave={leave()}
  >
    view stop_label() { <Icon name={icons.pause}/>"Pause" }
    view above_shrimp() {
      if @dive.phase is :paused(:briefing) {
        <Briefing eye={eye}/>
      } else {
        <Tally lit={@kept} total={spoke_count} label="edge points kept"/>
      }
    }
    if @dive.phase is :paused(reason) and @dive.offers_choices() {
      <div class="choices">
        if @dive.has_changed_size() {
          // This drops the points, so it isn't given the focus, where Space would choose it.
          <button class="primary" on.click={@dive.start_again()}>"Start again"</button>
        } else {
          <button class="primary" autofocus on.click={resume()}>
            if reason == :briefing { "Begin" } else { "Carry on" }
          </button>
        }
        if @dive.survey.chart() is not none {
          <button on.click={@is_cut_short = true}>"Finish with {@kept} points"</button>
        }
      </div>
    }
  </PassScreen>
}
