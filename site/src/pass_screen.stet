// All that a dive's screen and a seat check's have in common: what counts as a press, the chimes,
// the bar, the shrimp's words, and the picture.
import icons { Icon }
import widgets/shortcuts { Command, KeyCaps }
import ./art/angler { draw_angler, draw_angler_shadow, draw_beacon, draw_lure }
import ./art/outline { draw_edge_marks }
import ./art/shrimp { draw_shrimp }
import ./art/water { draw_water }
import ./coaching { Words }
import ./rules/chart { Eye }
import ./rules/dive { Dive, Lure }
import ./rules/passes { Arrow }
import ./rules/sea { Point }
import ./sound
import ./stage { Frame, Stage }

type Key = report | answer(Arrow) | stop

const commands: List<Command<Key>> = [
  Command { id: :report, label: "Report", keys: "space" },
  Command { id: :answer(:up), label: "Up", keys: "up" },
  Command { id: :answer(:right), label: "Right", keys: "right" },
  Command { id: :answer(:down), label: "Down", keys: "down" },
  Command { id: :answer(:left), label: "Left", keys: "left" },
  Command { id: :stop, label: "Pause", keys: "escape" },
]

// `running` is the dive, for as long as its passes are under way. A report comes with the arrow to
// show if it ends the pass. The children go under the shrimp's words.
pub view PassScreen(
  eye: Eye,
  title: Str,
  words: Words,
  running: Dive?,
  badge: view(),
  stop_label: view(),
  above_shrimp: view(),
  children: view(),
  on.frame: Frame,
  on.report: Arrow,
  on.answer: Arrow,
  on.stop,
  on.leave,
) {
  var listener = shortcuts.Listener()
  live tune = if running is some(dive) { sound.tune_for(dive) } else { [] }

  task chime {
    restart on @tune

    sound.play(@tune)
  }

  fn report() { on.report(Arrow.all[Random.below(Arrow.all.size)]) }

  fn press_key(event: KeyEvent) {
    // With no pass under way, Space belongs to whichever button has the focus.
    if running is none { return }
    key = @listener.press(event, commands) else return
    if event.repeat { return }
    match key {
      :report => report()
      :answer(arrow) => on.answer(arrow)
      :stop => on.stop()
    }
  }

  <main
    class="screen"
    class.running={running is not none}
    tabindex="-1"
    on.keydown={press_key(event)}
  >
    <Stage
      eye={eye}
      label="The shrimp, and the drifting lure"
      on.frame={on.frame(value)}
      on.pointerdown={if event.button == 0 { report() }}
    >
      <header class="bar" on.pointerdown={event.stop_propagation()}>
        <button class="ghost" on.click={on.leave()}><Icon name={icons.house}/>"Home"</button>
        <h1>{title}</h1>
        badge()
        <sound.Switch/>
        if running is not none {
          <button class="ghost" on.click={on.stop()}>stop_label()</button>
        }
      </header>
      above_shrimp()
      if running is some(dive) { <PearlArrow dive={dive}/> }
      <div class="caption">
        <p role="status"><strong>{words.headline}</strong><span>{words.detail}</span></p>
        if running is some(dive) { <AnswerPad dive={dive} on.answer={on.answer(value)}/> }
        children()
      </div>
    </Stage>
  </main>
}

// The backdrop is frozen, so that nothing out there moves but the anglerfish. No point or outline
// is drawn, since that would give away where to press.
pub fn draw_pass(frame: Frame, lure: Lure) {
  draw_water(frame.pen, 0.0)
  draw_angler_shadow(frame.pen, lure)
  draw_lure(frame.pen, lure)
  draw_shrimp(frame.pen, frame.time)
}

// While no pass is under way, the lure is a light to lean by.
pub fn draw_rest(frame: Frame, lure: Lure, points: [Point] = []) {
  draw_water(frame.pen, 0.0)
  draw_angler(frame.pen, lure, frame.time)
  draw_edge_marks(frame.pen, points)
  draw_beacon(frame.pen, lure)
  draw_shrimp(frame.pen, frame.time)
}

pub view Briefing(eye: Eye) {
  <ol class="briefing">
    <li>
      <strong>"Cover your {eye.other().name} eye"</strong>
      "Keep the other on the shrimp's pearl, however tempting the light is."
    </li>
    <li>
      <strong>"Report the light"</strong>
      "Press " <KeyCaps keys="space"/> " or tap the sea each time it goes, or comes back."
    </li>
    <li>
      <strong>"Answer the shrimp"</strong>
      "An arrow then flashes in the pearl. Press the key or button to match."
    </li>
  </ol>
}

pub view Tally(lit: Int, total: Int, label: Str) {
  <div class="tally" role="img" aria-label="{lit} of {total} {label}">
    for i in 0..total { <i class.lit={i < lit}></i> }
  </div>
}

view PearlArrow(dive: Dive) {
  if dive.arrow() is some(arrow) {
    <span class="pearl" role="img" aria-label="An arrow pointing {arrow.name}">
      <ArrowIcon arrow={arrow}/>
    </span>
  }
}

view AnswerPad(dive: Dive, on.answer: Arrow) {
  if dive.phase is :asking(_, _) and dive.arrow() is none {
    <div class="choices" role="group" aria-label="Which way did it point?">
      for arrow in [Arrow.left, Arrow.up, Arrow.down, Arrow.right] {
        <button class="icon" aria-label={arrow.name} on.click={on.answer(arrow)}>
          <ArrowIcon arrow={arrow}/>
        </button>
      }
    </div>
  }
}

view ArrowIcon(arrow: Arrow) {
  match arrow {
    :up => <Icon name={icons.arrow_up}/>
    :right => <Icon name={icons.arrow_right}/>
    :down => <Icon name={icons.arrow_down}/>
    :left => <Icon name={icons.arrow_left}/>
  }
}
