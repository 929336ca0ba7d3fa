// A pretend player for page tests. Like a real one, they know only what's on the screen: they press
// when the lure's light reaches the edge of their patch, and read the arrow from the pearl.
import json
import test_tabs { BoundingBox, BrowserTab, TestColor, css, open_blank_tab, wait }
import ./rules/chart { Chart, Eye }
import ./rules/dive { Dive }
import ./rules/logbook { Logbook }
import ./rules/pretend { Move, Patch, begun_check, circle }
import ./rules/sea { Point }

// Their patch is `circle`.
pub data Player { tab: BrowserTab, eye: Eye, uses_touch: Bool = false }

const lure_radius = 8.0

pub fn logbook_text(charts: [Chart]) -> Text {
  var logbook = Logbook()
  for chart in charts { logbook.record(chart) }
  json.encode(logbook)
}

pub fn saved_chart(tab: BrowserTab, eye: Eye) -> Chart? {
  json.decode<Logbook>(tab.stored(:local, "logbook") else "").chart(eye)
}

// In this window the sea is drawn at exactly half size.
pub fn open_sea(saved: [Chart] = [], has_touch_screen: Bool = false) -> BrowserTab {
  tab = open_blank_tab()
  if has_touch_screen { tab.add_touch_screen() }
  if not saved.is_empty() { tab.store(:local, "logbook", logbook_text(saved)) }
  tab.resize(800, 450)
  tab.visit("/")
  tab.set_frame_rate(20)
  tab
}

// Both eyes have the circle's map.
pub fn open_with_maps() -> BrowserTab { open_sea(saved: [circle.map(:left), circle.map(:right)]) }

// Goes from Home to an eye's tricks. It doesn't wait for a frame to be drawn.
pub fn open_tricks(tab: BrowserTab, eye: Eye) -> Player {
  tab.click("Watch the tricks with my {eye.name} eye")
  Player { tab, eye }
}

// Chooses a trick, and waits until it's drawn.
pub fn Player.watch(self, trick: Str) {
  @tab.click(trick)
  wait(100ms)
}

pub fn is_within(inner: BoundingBox, outer: BoundingBox) -> Bool {
  outer.x <= inner.x
    and inner.x + inner.width <= outer.x + outer.width
    and outer.y <= inner.y
    and inner.y + inner.height <= outer.y + outer.height
}

// The color at a place in the sea, measured from the pearl.
pub fn Player.color(self, x: F64, y: F64) -> TestColor {
  from_edge = (260.0 + x) / 2.0
  from_left = if @eye == :right { from_edge } else { 800.0 - from_edge }
  @tab.color_at(css(".stage > canvas"), from_left, (400.0 + y) / 2.0)
}

pub fn Player.sees_light(self, x: F64, y: F64) -> Bool { @color(x, y).g > 230 }

pub fn Player.hears(self) -> List<Text> { @tab.texts(css(".caption p > *")) }

pub fn Player.news(self) -> List<Text> { @tab.texts(css(".news > *")) }

pub fn Player.choices(self) -> List<Text> { @tab.texts(css(".choices button")) }

pub fn Player.tally(self) -> Text { @tab.name_of(css(".tally")) }

fn Player.wait_for_light(self, degrees: F64, beyond: F64, glance_every: Duration) {
  (x, y) = circle.edge_at(degrees, beyond)
  for _ in 0..100 {
    if @sees_light(x, y) { return }
    wait(glance_every)
  }

  panic("the lure never came")
}

// Waits for the lure to cross the edge, at this angle from the patch's middle, and then presses.
// Reading a pixel is slow, so the player only glances now and then until the lure is close.
pub fn Player.report_crossing(self, degrees: F64, is_inward: Bool, glance_every: Duration = 350ms) {
  ahead = if is_inward { -lure_radius } else { lure_radius }
  @wait_for_light(degrees, -ahead, glance_every)
  @wait_for_light(degrees, ahead, 50ms)
  wait(350ms)
  if @uses_touch { @tab.tap(css(".stage > canvas")) } else { @tab.press("space") }
}

pub fn Player.read_arrow(self) -> Text {
  @tab.name_of(css(".pearl")).replace("An arrow pointing ", "")
}

pub fn Player.answer(self) {
  arrow = @read_arrow()
  if @uses_touch {
    wait(600ms)
    @tab.tap(arrow)
  } else {
    @tab.press(arrow)
  }
}

pub fn Player.begin(self) {
  @tab.click("Map my {@eye.name} eye")
  if @uses_touch { @tab.tap("Begin") } else { @tab.press("space") }
}

pub fn Player.find_patch(self) {
  for degrees in [5.7, 90.0] {
    @report_crossing(degrees + 180.0, true, glance_every: 100ms)
    @report_crossing(degrees, false, glance_every: 100ms)
    @answer()
  }
}

pub fn Player.trace(self, angles: [Int]) {
  for degrees in angles {
    for is_inward in [true, false] {
      @report_crossing(F64(degrees), is_inward)
      @answer()
    }
  }
}

// Makes the moves of a dive that was played without the page, which spares reading any pixels.
pub fn Player.replay(self, moves: [(Duration, Move)]) {
  var now = 0s
  for (time, move) in moves {
    wait(time - now)
    now = time
    match move {
      :carry_on => @tab.click(css(".choices .primary"))
      :press => @tab.press("space")
      :answer => @answer()
    }
  }
}

// Plays a dive with no slips from its briefing, until it has kept this many points.
pub fn Player.keep_points(self, count: Int) {
  @replay(circle.play(Dive(@eye)).moves_through_spoke(count))
}

// Four points are the fewest with which a dive can be finished early.
pub fn Player.pause_at_four_points(self) {
  @keep_points(4)
  @tab.press("escape")
}

// Spreads two fingers until the page is at about 110%. A test's zoom ends when the last finger
// lifts, so one stays down until `pinch_back`.
pub fn Player.pinch(self) {
  sea = css(".stage > canvas")
  @tab.finger_down(sea, 300.0, 225.0)
  @tab.finger_down(sea, 500.0, 225.0, finger: 2)
  @tab.finger_move(sea, 560.0, 225.0, finger: 2)
  @tab.finger_up(finger: 2)
  wait(100ms)
}

pub fn Player.pinch_back(self) {
  @tab.finger_up()
  wait(100ms)
}

pub fn Player.badge(self) -> Text { @tab.texts(css(".bar .badge")).join("") }

pub fn Player.begin_check(self) {
  @tab.click("Find my seat")
  @tab.click("Begin")
}

// The moves of a seat check against the circle's map.
pub fn moves_for(patch: Patch, patience: Duration = 75s) -> List<(Duration, Move)> {
  patch.check_seat(begun_check(circle.map(:right)), patience: patience).moves
}

pub fn Player.check_seat(self, patch: Patch) {
  @begin_check()
  @replay(moves_for(patch))
  wait(200ms)
}

// Whether the outline that's drawn has its top and bottom corners where this patch's map would.
pub fn Player.sees_outline_of(self, percent: Int, degrees: Int) -> Bool {
  wait(100ms)
  [-60, 200].all(y => {
    corner = Patch { ..circle, center: Point { x: 700, y } }.at(percent, degrees).center
    @color(F64(corner.x), F64(corner.y)).r > 200
  })
}
