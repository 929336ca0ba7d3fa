// One eye's record, as the first screen shows it.
import icons { Icon }
import widgets/dialog
import ./art/brush { polygon }
import ./records
import ./rules/chart { Chart, Eye }
import ./rules/sea { Point, spoke_count }

pub view EyeCard(eye: Eye, on.dive, on.watch: Chart) {
  action forget() {
    skip if running

    question = "Forget your {eye.name} eye's map?"
    if await dialog.confirm(question, accept: "Forget", is_destructive: true) {
      records.forget(eye)
    }
  }

  <article class="eye-card" id="card-{eye.name}" tabindex="-1">
    <h2>"Your {eye.name} eye"</h2>
    if records.chart_for(eye) is some(chart) {
      points = "{chart.outline().size} of {spoke_count} edge points"
      <Thumbnail chart={chart}/>
      <p>"{points}, and about {chart.moons()} full moons in area."</p>
      <div class="row">
        <button
          class="primary"
          aria-label="Watch the tricks with my {eye.name} eye"
          on.click={on.watch(chart)}
        >
          "Watch the tricks"
        </button>
        <button aria-label="Remap my {eye.name} eye" on.click={on.dive()}>"Remap"</button>
        <button class="ghost icon" aria-label="Forget my {eye.name} eye's map" on.click={forget()}>
          <Icon name={icons.trash}/>
        </button>
      </div>
    } else {
      <span class="thumbnail uncharted" aria-hidden="true">"?"</span>
      <p>"Uncharted. A dive takes about three minutes."</p>
      <div class="row">
        <button class="primary" on.click={on.dive()}>"Map my {eye.name} eye"</button>
      </div>
    }
  </article>
}

// The outline, the same way round as the player saw it. Its scale follows the patch's distance from
// the shrimp, so two eyes compare fairly even if they were mapped from different seats.
view Thumbnail(chart: Chart) {
  center = chart.center
  outward = if chart.eye == :right { 1 } else { -1 }
  corners = chart.outline().map(corner => Point {
    x: outward * (corner.x - center.x) * 300 / center.x,
    y: (corner.y - center.y) * 300 / center.x,
  })

  <svg class="thumbnail" viewBox="-100 -100 200 200" role="img" aria-label="The patch's outline">
    <path d={polygon(corners)}/>
    for i, corner in corners key i { <circle cx={corner.x} cy={corner.y} r="5"/> }
  </svg>
}
