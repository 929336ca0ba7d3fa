// The screen on which tricks are staged in one eye's patch.
import icons { Icon }
import widgets/tabs
import ./art/outline { draw_outline }
import ./art/scenes { draw_trick }
import ./art/shrimp { draw_shrimp }
import ./art/water { draw_marine_snow, draw_water }
import ./coaching { patter }
import ./rules/chart { Chart }
import ./rules/tricks { Trick, journey, on_stage }
import ./stage { Frame, Stage }

pub view Theater(chart: Chart, on.leave) {
  var trick = Trick.line_up
  var seconds = 0.0
  var wants_outline = false
  live cast = @trick.cast(chart.outline())
  live star = on_stage(@cast, @seconds)
  live words = patter(chart.eye, @star?.prop, is_resting: journey(@seconds) == 0.0)

  fn choose(choice: Trick) {
    @trick = choice
    @seconds = 0.0
  }

  fn run_frame(frame: Frame) {
    Frame { pen, time, .. } = frame
    @seconds += frame.seconds
    draw_water(pen, time)
    draw_marine_snow(pen, time)
    if @star is some(fitted) { draw_trick(pen, @trick, fitted, @seconds, time) }
    if @wants_outline or @trick == :line_up { draw_outline(pen, chart.outline()) }
    draw_shrimp(pen, time)
  }

  <main class="screen">
    <tabs.Tabs
      id="tricks"
      class="playbill"
      aria-label="Tricks"
      items={Trick.all}
      selected={@trick}
      on.select={choose(value)}
    >
      view label(item) { {item.label} }
    </tabs.Tabs>
    <tabs.Panel id="tricks">
      <Stage
        eye={chart.eye}
        label="The shrimp, and a trick: {@trick.label}"
        on.frame={run_frame(value)}
      >
        <header class="bar">
          <button class="ghost" on.click={on.leave()}><Icon name={icons.house}/>"Home"</button>
          <h1>"Tricks for your {chart.eye.name} eye"</h1>
          if @trick != :line_up {
            <label>
              <input type="checkbox" role="switch" checked={edit @wants_outline}/>"Outline"
            </label>
          }
        </header>
        <div class="caption">
          <p role="status"><strong>{@words.headline}</strong><span>{@words.detail}</span></p>
          <div class="choices">
            <button class="primary" autofocus on.click={choose(@trick.next())}>"Next trick"</button>
          </div>
        </div>
      </Stage>
    </tabs.Panel>
  </main>
}
