// The screen on which tricks are staged in one eye's patch.
import icons { Icon }
import widgets/tabs
import widgets/toasts
import ./art/outline { draw_outline }
import ./art/scenes { draw_trick }
import ./art/shrimp { draw_shrimp }
import ./art/water { draw_marine_snow, draw_water }
import ./coaching { Words, celebration, patter, resized_news, seat_news }
import ./fits
import ./rules/chart { Chart }
import ./rules/seat_check { SeatCheck }
import ./rules/tricks { Trick, journey, on_stage }
import ./seating { FitBadge, Seating }
import ./stage { Frame, Stage, sea_size }

// It takes up the eye's seat fit, and hands back whatever has become of that when the player goes.
pub view Theater(chart: Chart, is_new: Bool, on.remap, on.leave) {
  var check = fits.check_for(chart)
  var is_checking = false
  var trick = Trick.line_up
  var wants_outline = false
  var news = if is_new { some(celebration(chart)) } else { none }

  fn show_tricks(take remark: Words?) {
    @news = remark
    @is_checking = false
  }

  fn remap() {
    fits.keep(@check)
    on.remap()
  }

  fn leave() {
    fits.keep(@check)
    on.leave()
  }

  if @is_checking {
    <Seating
      check={edit @check}
      on.fit={show_tricks(@check.fit_in_use().map(fit => seat_news(fit.seat)))}
      on.back={show_tricks(none)}
      on.remap={remap()}
      on.leave={leave()}
    />
  } else {
    <Tricks
      check={edit @check}
      trick={edit @trick}
      wants_outline={edit @wants_outline}
      news={edit @news}
      on.find_seat={@is_checking = true}
      on.leave={leave()}
    />
    <toasts.ToastList class="tricks-toasts"/>
  }
}

// The shrimp gives `news` until another trick is chosen.
view Tricks(
  edit check: SeatCheck,
  edit trick: Trick,
  edit wants_outline: Bool,
  edit news: Words?,
  on.find_seat,
  on.leave,
) {
  var seconds = 0.0
  live eye = @check.saved.eye
  live outline = @check.outline()
  live cast = @trick.cast(@outline)
  live star = on_stage(@cast, @seconds)
  live words = patter(@eye, @star?.prop, is_resting: journey(@seconds) == 0.0)
  live is_fit_set_aside = @check.progress is :fitted(_) and @check.fit_in_use() is none
  live remark = if @is_fit_set_aside { some(resized_news) } else { @news }

  fn choose(choice: Trick) {
    @trick = choice
    @seconds = 0.0
    @news = none
  }

  fn run_frame(frame: Frame) {
    Frame { pen, time, .. } = frame
    if sea_size() != @check.sea_size { @check.resize(sea_size()) }
    @seconds += frame.seconds
    draw_water(pen, time)
    draw_marine_snow(pen, time)
    if @star is some(hidden) { draw_trick(pen, @trick, hidden, @seconds, time) }
    if @wants_outline or @trick == :line_up { draw_outline(pen, @outline) }
    draw_shrimp(pen, time)
  }

  // The window may have changed size at Home, and the badge mustn't wait for a frame to be right.
  <main class="screen" on.mount={@check.resize(sea_size())}>
    <tabs.Tabs
      id="tricks"
      class="playbill"
      aria-label="Tricks"
      items={Trick.all}
      selected={@trick}
      on.select={choose(value)}
    >
      view label(item) { {item.label} }
    </tabs.Tabs>
    <tabs.Panel id="tricks" class="tricks">
      <Stage eye={@eye} label="The shrimp, and a trick: {@trick.label}" on.frame={run_frame(value)}>
        <header class="bar">
          <button class="ghost" on.click={on.leave()}><Icon name={icons.house}/>"Home"</button>
          <h1>"Tricks for your {@eye.name} eye"</h1>
          <FitBadge check={@check}/>
          if @trick != :line_up {
            <label>
              <input type="checkbox" role="switch" checked={edit @wants_outline}/>"Outline"
            </label>
          }
        </header>
        <p class="news" role="status">
          if @remark is some(remark) {
            <strong>{remark.headline}</strong><span>{remark.detail}</span>
          }
        </p>
        <div class="caption">
          <p role="status"><strong>{@words.headline}</strong><span>{@words.detail}</span></p>
          <div class="choices">
            <button class="primary" autofocus on.click={choose(@trick.next())}>"Next trick"</button>
            <button on.click={on.find_seat()}>"Find my seat"</button>
          </div>
        </div>
      </Stage>
    </tabs.Panel>
  </main>
}
