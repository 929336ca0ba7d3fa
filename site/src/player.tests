// A pretend player for page tests. Like a real one, they know only what's on the screen: they press
// when the lure's light reaches the edge of their patch, and read the arrow from the pearl.
import json
import test_tabs { BoundingBox, BrowserTab, TestColor, css, open_blank_tab, wait }
import ./rules/chart { Chart, Eye }
import ./rules/logbook { Logbook }
import ./rules/pretend { Move, Patch, begun_check, circle }
import ./rules/sea { Point }

pub data Player { tab: BrowserTab, eye: Eye, uses_touch: Bool = false }

// Their patch is a circle.
pub const patch_x = 700.0
pub const patch_y = 70.0
pub const patch_radius = 130.0

const lure_radius = 8.0

pub fn logbook_text(charts: [Chart]) -> Text {
  var logbook = Logbook()
  for chart in charts { logbook.record(chart) }
  json.encode(logbook)
}

// In this window the sea is drawn at exactly half size.
pub fn open_sea(saved: [Chart] = []) -> BrowserTab {
  tab = open_blank_tab()
  if not saved.is_empty() { tab.store(:local, "logbook", logbook_text(saved)) }
  tab.resize(800, 450)
  tab.visit("/")
  tab.set_frame_rate(20)
  tab
}

pub fn is_within(inner: BoundingBox, outer: BoundingBox) -> Bool {
  outer.x <= inner.x
    and inner.x + inner.width <= outer.x + outer.width
    and outer.y <= inner.y
    and inner.y + inner.height <= outer.y + outer.height
}

// The color at a place in the sea, measured from the pearl.
pub fn Player.color(self, x: F64, y: F64) -> TestColor {
  from_edge = (260.0 + x) / 2.0
  from_left = if @eye == :right { from_edge } else { 800.0 - from_edge }
  @tab.color_at(css(".stage > canvas"), from_left, (400.0 + y) / 2.0)
}

pub fn Player.sees_light(self, x: F64, y: F64) -> Bool { @color(x, y).g > 230 }

pub fn Player.hears(self) -> List<Text> { @tab.texts(css(".caption p > *")) }

pub fn Player.news(self) -> List<Text> { @tab.texts(css(".news > *")) }

pub fn Player.choices(self) -> List<Text> { @tab.texts(css(".choices button")) }

pub fn Player.tally(self) -> Text { @tab.name_of(css(".tally")) }

fn Player.wait_for_light(self, degrees: F64, distance: F64, glance_every: Duration) {
  x = patch_x + distance * degrees.to_radians().cos()
  y = patch_y + distance * degrees.to_radians().sin()
  for _ in 0..100 {
    if @sees_light(x, y) { return }
    wait(glance_every)
  }

  panic("the lure never came")
}

// Waits for the lure to cross the edge, at this angle from the patch's middle, and then presses.
// Reading a pixel is slow, so the player only glances now and then until the lure is close.
pub fn Player.report_crossing(self, degrees: F64, is_inward: Bool, glance_every: Duration = 350ms) {
  ahead = if is_inward { -lure_radius } else { lure_radius }
  @wait_for_light(degrees, patch_radius - ahead, glance_every)
  @wait_for_light(degrees, patch_radius + ahead, 50ms)
  wait(350ms)
  if @uses_touch { @tab.tap(css(".stage > canvas")) } else { @tab.press("space") }
}

pub fn Player.read_arrow(self) -> Text {
  @tab.name_of(css(".pearl")).replace("An arrow pointing ", "")
}

pub fn Player.answer(self) {
  arrow = @read_arrow()
  if @uses_touch {
    wait(600ms)
    @tab.tap(arrow)
  } else {
    @tab.press(arrow)
  }
}

pub fn Player.begin(self) {
  @tab.click("Map my {@eye.name} eye")
  if @uses_touch { @tab.tap("Begin") } else { @tab.press("space") }
}

pub fn Player.find_patch(self) {
  for degrees in [5.7, 90.0] {
    @report_crossing(degrees + 180.0, true, glance_every: 100ms)
    @report_crossing(degrees, false, glance_every: 100ms)
    @answer()
  }
}

pub fn Player.trace(self, angles: [Int]) {
  for degrees in angles {
    for is_inward in [true, false] {
      @report_crossing(F64(degrees), is_inward)
      @answer()
    }
  }
}

// Makes the moves of a dive that was played without the page, which spares reading any pixels.
pub fn Player.replay(self, moves: [(Duration, Move)]) {
  var now = 0s
  for (time, move) in moves {
    wait(time - now)
    now = time
    match move {
      :carry_on => @tab.click(css(".choices .primary"))
      :press => @tab.press("space")
      :answer => @answer()
    }
  }
}

// Spreads two fingers until the page is at about 110%. A test's zoom ends when the last finger
// lifts, so one stays down until `pinch_back`.
pub fn Player.pinch(self) {
  sea = css(".stage > canvas")
  @tab.finger_down(sea, 300.0, 225.0)
  @tab.finger_down(sea, 500.0, 225.0, finger: 2)
  @tab.finger_move(sea, 560.0, 225.0, finger: 2)
  @tab.finger_up(finger: 2)
  wait(100ms)
}

pub fn Player.pinch_back(self) {
  @tab.finger_up()
  wait(100ms)
}

pub fn Player.badge(self) -> Text { @tab.texts(css(".bar .badge")).join("") }

pub fn Player.begin_check(self) {
  @tab.click("Find my seat")
  @tab.click("Begin")
}

// The moves of a seat check against the circle's map.
pub fn moves_for(patch: Patch, patience: Duration = 75s) -> List<(Duration, Move)> {
  patch.check_seat(begun_check(circle.map(:right)), patience: patience).moves
}

pub fn Player.check_seat(self, patch: Patch) {
  @begin_check()
  @replay(moves_for(patch))
  wait(200ms)
}

// Whether the outline that's drawn has its top and bottom corners where this patch's map would.
pub fn Player.sees_outline_of(self, percent: Int, degrees: Int) -> Bool {
  wait(100ms)
  [-60, 200].all(y => {
    corner = Patch { ..circle, center: Point { x: 700, y } }.at(percent, degrees).center
    @color(F64(corner.x), F64(corner.y)).r > 200
  })
}
