// The first screen, where the lure holds still so that anyone can try to lose it at once.
import ./art/angler { draw_angler, draw_halo, draw_lure }
import ./art/shrimp { draw_shrimp }
import ./art/water { draw_marine_snow, draw_water }
import ./eye_card { EyeCard }
import ./rules/chart { Chart, Eye }
import ./rules/dive { Lure, usual_center }
import ./stage { Frame, Stage }

fn draw(frame: Frame) {
  Frame { pen, time, .. } = frame
  lure = Lure.at(usual_center)
  draw_water(pen, time)
  draw_marine_snow(pen, time)
  draw_angler(pen, lure, time)
  draw_halo(pen, lure, 75.0)
  draw_lure(pen, lure)
  draw_shrimp(pen, time)
}

pub view Home(on.dive: Eye, on.watch: Chart) {
  <main class="home">
    <hgroup>
      <h1>"Where the Lure " <em>"Vanishes"</em></h1>
      <p>
        "Each of your eyes has a patch that sees nothing. Map it, then hide a whole fish in it."
      </p>
    </hgroup>
    <Stage
      eye={:right}
      label="A shrimp, and an anglerfish with a glowing lure"
      on.frame={draw(value)}
    >
      <p class="caption">
        <strong>"Try it now"</strong>
        "Cover your left eye and stare at my pearl. Lean slowly in or out, until her light goes."
      </p>
    </Stage>
    <div class="eyes">
      for eye in Eye.all {
        <EyeCard eye={eye} on.dive={on.dive(eye)} on.watch={on.watch(value)}/>
      }
    </div>
    <footer>"This is a toy. Nothing that it shows has any medical meaning."</footer>
  </main>
}
