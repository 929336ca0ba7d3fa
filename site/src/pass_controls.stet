// The keys, buttons and signs that a player uses while the lure makes its passes.
import icons { Icon }
import widgets/shortcuts { Command, KeyCaps }
import ./rules/chart { Eye }
import ./rules/dive { Dive }
import ./rules/passes { Arrow }

pub type Input = report | answer(Arrow) | pause

pub const commands: List<Command<Input>> = [
  Command { id: :report, label: "Report", keys: "space" },
  Command { id: :answer(:up), label: "Up", keys: "up" },
  Command { id: :answer(:right), label: "Right", keys: "right" },
  Command { id: :answer(:down), label: "Down", keys: "down" },
  Command { id: :answer(:left), label: "Left", keys: "left" },
  Command { id: :pause, label: "Pause", keys: "escape" },
]

pub fn random_arrow() -> Arrow { Arrow.all[Random.below(Arrow.all.size)] }

pub view Briefing(eye: Eye) {
  <ol class="briefing">
    <li>
      <strong>"Cover your {eye.other().name} eye"</strong>
      "Keep the other on the shrimp's pearl, however tempting the light is."
    </li>
    <li>
      <strong>"Report the light"</strong>
      "Press " <KeyCaps keys="space"/> " or tap the sea each time it goes, or comes back."
    </li>
    <li>
      <strong>"Answer the shrimp"</strong>
      "An arrow then flashes in the pearl. Press the key or button to match."
    </li>
  </ol>
}

pub view Tally(lit: Int, total: Int, label: Str) {
  <div class="tally" role="img" aria-label="{lit} of {total} {label}">
    for i in 0..total { <i class.lit={i < lit}></i> }
  </div>
}

pub view PearlArrow(dive: Dive) {
  if dive.arrow() is some(arrow) {
    <span class="pearl" role="img" aria-label="An arrow pointing {arrow.name}">
      <ArrowIcon arrow={arrow}/>
    </span>
  }
}

pub view AnswerPad(dive: Dive, on.answer: Arrow) {
  if dive.phase is :asking(_, _) and dive.arrow() is none {
    <div class="choices" role="group" aria-label="Which way did it point?">
      for arrow in [Arrow.left, Arrow.up, Arrow.down, Arrow.right] {
        <button class="icon" aria-label={arrow.name} on.click={on.answer(arrow)}>
          <ArrowIcon arrow={arrow}/>
        </button>
      }
    </div>
  }
}

view ArrowIcon(arrow: Arrow) {
  match arrow {
    :up => <Icon name={icons.arrow_up}/>
    :right => <Icon name={icons.arrow_right}/>
    :down => <Icon name={icons.arrow_down}/>
    :left => <Icon name={icons.arrow_left}/>
  }
}
