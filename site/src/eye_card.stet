// One eye's record, as the first screen shows it.
import icons { Icon }
import widgets/dialog
import ./art/brush { polygon }
import ./coaching { seat_figures }
import ./fits
import ./records
import ./rules/chart { Chart, Eye }
import ./rules/sea { spoke_count }
import ./rules/thumbnail { dot_radius, sketch, view_box_around }

pub view EyeCard(eye: Eye, on.dive, on.watch: Chart) {
  action forget() {
    skip if running

    question = "Forget your {eye.name} eye's map?"
    if await dialog.confirm(question, accept: "Forget", is_destructive: true) {
      records.forget(eye)
      fits.drop(eye)
    }
  }

  <article class="eye-card" id="card-{eye.name}" tabindex="-1">
    <h2>"Your {eye.name} eye"</h2>
    if records.chart_for(eye) is some(chart) {
      points = "{chart.outline().size} of {spoke_count} edge points"
      <Thumbnail chart={chart}/>
      <p>"{points}, and about {chart.moons()} full moons in area."</p>
      <div class="row">
        <button
          class="primary"
          aria-label="Watch the tricks with my {eye.name} eye"
          on.click={on.watch(chart)}
        >
          "Watch the tricks"
        </button>
        <button aria-label="Remap my {eye.name} eye" on.click={on.dive()}>"Remap"</button>
        <button class="ghost icon" aria-label="Forget my {eye.name} eye's map" on.click={forget()}>
          <Icon name={icons.trash}/>
        </button>
      </div>
      if fits.fit_for(chart) is some(fit) {
        <div class="row fit">
          <p>"Seat fit: {seat_figures(fit.seat)}"</p>
          <button
            class="small"
            aria-label="Drop the fit for my {eye.name} eye"
            on.click={fits.drop(eye)}
          >
            "Drop the fit"
          </button>
        </div>
      }
    } else {
      <span class="thumbnail uncharted" aria-hidden="true">"?"</span>
      <p>"Uncharted. A dive takes about three minutes."</p>
      <div class="row">
        <button class="primary" on.click={on.dive()}>"Map my {eye.name} eye"</button>
      </div>
    }
  </article>
}

view Thumbnail(chart: Chart) {
  corners = sketch(chart)
  box = view_box_around(corners)

  <svg
    class="thumbnail"
    viewBox="{box.left} {box.top} {box.side} {box.side}"
    role="img"
    aria-label="The patch's outline"
  >
    <path d={polygon(corners)}/>
    for i, corner in corners key i { <circle cx={corner.x} cy={corner.y} r={dot_radius}/> }
  </svg>
}
