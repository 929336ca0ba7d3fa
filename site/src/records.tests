import json
import test_tabs { BrowserTab, becomes_true, css, open_tab, wait }
import ./player { Player, logbook_text, open_sea, saved_chart }
import ./rules/chart { Chart, Eye }
import ./rules/dive { Dive }
import ./rules/pretend { Patch, circle, late_dive }
import ./rules/samples { chart_of }
import ./rules/sea { Point }

with test_tabs

const unsaved_notice = "Your changes couldn't be saved on this device."

// On the shrimp's side, this map ends at (490, 75), and the player's true patch at (570, 70).
fn old_map(eye: Eye) -> Chart { chart_of(eye, [260; 12]) }

fn point_counts(tab: BrowserTab) -> List<Int> {
  Eye.all.map(eye => tab.count(css("#card-{eye.name} circle")))
}

fn expect_tricks_in_new_map(player: Player) {
  wait(200ms)
  expect player.tab.texts(css("h1")) == ["Tricks for your {player.eye.name} eye"]
  expect player.color(570.0, 70.0).r == 255 and player.color(490.0, 75.0).r < 100
  expect player.news()[0] == "Hooray, a new map!"
}

test "a remap that runs to its end replaces that eye's map, in every tab, and no other" {
  set_time_limit(6m)
  left = chart_of(:left, samples.oval)
  player = Player { tab: open_sea(saved: [left, chart_of(:right, samples.diamond)]), eye: :right }
  tab = player.tab
  tab.click("Remap my right eye")
  player.replay(circle.play(Dive(:right)).moves)
  expect_tricks_in_new_map(player)

  expect saved_chart(tab, :left) == left
  outline = saved_chart(tab, :right)?.outline() else []
  expect outline.size == 12 and outline.all(corner => circle.distance_to_edge(corner) <= 8.0)
  expect point_counts(open_tab("/")) == [12, 12]
  tab.click("Home")
  expect point_counts(tab) == [12, 12]
}

test "a remap that's finished early keeps no old point, nor erases what another tab has saved" {
  set_time_limit(4m)
  player = Player { tab: open_sea(saved: [old_map(:left)]), eye: :left }
  tab = player.tab
  tab.click("Remap my left eye")
  player.pause_at_four_points()
  expect saved_chart(tab, :left) == old_map(:left)

  right = chart_of(:right, samples.oval)
  tab.store(:local, "logbook", logbook_text([old_map(:left), right]), is_heard: false)
  tab.click("Finish with 4 points")
  tab.click("Use the new map")
  expect_tricks_in_new_map(player)
  expect not tab.is_visible(unsaved_notice)

  expect saved_chart(tab, :right) == right
  outline = saved_chart(tab, :left)?.outline() else []
  expect outline.size == 4 and outline.all(corner => circle.distance_to_edge(corner) <= 8.0)
  tab.reload()
  expect point_counts(tab) == [4, 12]
}

test "a remap with no slips replaces a map of as many points without a question" {
  set_time_limit(6m)
  player = Player { tab: open_sea(saved: [old_map(:right)]), eye: :right }
  player.tab.click("Remap my right eye")
  player.keep_points(12)
  expect_tricks_in_new_map(player)
  expect saved_chart(player.tab, :right) != old_map(:right)
}

const question = "Replace your right eye's map?"
const fewer_points = "The new map has fewer points. It has 4 points, and the old one has 12."

fn expect_tricks_in_old_map(player: Player) {
  wait(200ms)
  expect player.tab.texts(css("h1")) == ["Tricks for your {player.eye.name} eye"]
  expect player.color(490.0, 75.0).r == 255 and player.news().is_empty()
}

test "a remap with fewer points asks first, and saves nothing unless the new map is chosen" {
  set_time_limit(6m)
  left = chart_of(:left, samples.oval)
  player = Player { tab: open_sea(saved: [left, old_map(:right)]), eye: :right }
  tab = player.tab
  before = tab.stored(:local, "logbook")
  tab.click("Remap my right eye")
  player.pause_at_four_points()
  tab.click("Finish with 4 points")
  expect tab.is_visible(question) and tab.is_visible(fewer_points)
  expect tab.stored(:local, "logbook") == before

  answer = each("Keep the old map", "escape", "Use the new map")
  if answer == "escape" { tab.press("escape") } else { tab.click(answer) }
  is_replaced = answer == "Use the new map"
  if is_replaced { expect_tricks_in_new_map(player) } else { expect_tricks_in_old_map(player) }

  tab.reload()
  expect saved_chart(tab, :left) == left
  expect (saved_chart(tab, :right) == old_map(:right)) == not is_replaced
  expect tab.texts(css("#card-right p"))[0]
    .starts_with(if is_replaced { "4 of 12" } else { "12 of 12" })
}

test "a remap that ends with no room for a trick asks too, once a late press can't answer" {
  set_time_limit(6m)
  tiny = Patch { center: Point { x: 500, y: 50 }, half_width: 35.0, half_height: 35.0 }
  diamond = chart_of(:right, samples.diamond)
  player = Player { tab: open_sea(saved: [diamond]), eye: :right }
  tab = player.tab
  tab.click("Remap my right eye")
  player.replay(tiny.play(Dive(:right)).moves)
  for _ in 0..7 {
    wait(250ms)
    tab.press("space")
    expect player.hears()[0] == "All done" and not tab.is_visible(question)
  }

  // The player may have set off for Home by now, and thought better of it.
  if each(false, true) {
    tab.click("Home")
    wait(500ms)
    tab.click("Stay")
  }

  wait(500ms)
  expect tab.has_text(css("dialog"), "The new map has no room for “Line up” or “Swallow a fish”")
  expect tab.has_text(css("dialog"), "It has 12 points, and the old one has 4.")
  expect tab.is_focused("Keep the old map")
  expect saved_chart(tab, :right) == diamond
  tab.click("Use the new map")
  expect saved_chart(tab, :right)?.outline().size == 12
}

// The player has just heard "All done".
fn make_late_remap(saved: Chart) -> Player {
  player = Player { tab: open_sea(saved: [saved]), eye: :right }
  player.tab.click("Remap my right eye")
  player.replay(late_dive().moves)
  player
}

fn expect_quiet_at_home(tab: BrowserTab, saved: Chart) {
  for _ in 0..20 {
    expect tab.count(css("dialog")) == 0 and saved_chart(tab, :right) == saved
    expect tab.has_text(css("#card-right"), "{saved.outline().size} of 12 edge points")
    wait(500ms)
  }
}

test "a remap that's left just after All done never asks to replace the map" {
  set_time_limit(6m)
  tab = make_late_remap(old_map(:right)).tab
  wait(500ms)
  tab.click("Home")
  wait(each(1s, 3s))
  tab.click("Leave")
  expect_quiet_at_home(tab, old_map(:right))
}

// Whether this is the only question that's open, for some time.
fn expect_only_question(tab: BrowserTab, title: Str, time: Duration) {
  for _ in 0..time.ms() / 50 {
    wait(50ms)
    expect tab.count(css("dialog")) == 1 and tab.has_text(css("dialog"), title)
  }
}

test "whenever a finished dive is left, nothing of it is saved or asked about, until Stay" {
  set_time_limit(10m)

  // The question is due two seconds after the end, and a map that's no poorer is saved at once.
  (old_chart, home_after, answer_after) = each(
    (old_map(:right), 0s, 100ms),
    (old_map(:right), 500ms, 1s),
    (old_map(:right), 1950ms, 3s),
    (chart_of(:right, samples.diamond), 0s, 1s),
  )

  player = make_late_remap(old_chart)
  tab = player.tab
  wait(home_after)
  if player.hears()[0] != "All done" {
    expect_tricks_in_new_map(player)
    return
  }

  tab.click("Home")
  expect_only_question(tab, "Leave this dive?", answer_after)
  expect saved_chart(tab, :right) == old_chart
  if each("Leave", "Stay") == "Leave" {
    tab.click("Leave")
    expect_quiet_at_home(tab, old_chart)
  } else {
    tab.click("Stay")
    expect becomes_true(2100ms, () => tab.is_visible(question))
    expect_only_question(tab, question, 3s)
    tab.click("Keep the old map")
    expect_tricks_in_old_map(player)
    tab.click("Home")
    expect_quiet_at_home(tab, old_chart)
  }
}

test "a better map that another tab saves is asked about, even after a yes to another" {
  set_time_limit(6m)
  was_asked = each(false, true)
  first = chart_of(:right, if was_asked { samples.oval } else { samples.diamond })
  player = Player { tab: open_sea(saved: [first]), eye: :right }
  tab = player.tab
  tab.click("Remap my right eye")
  player.pause_at_four_points()
  if was_asked { tab.click("Finish with 4 points") }
  tab.store(:local, "logbook", logbook_text([old_map(:right)]), is_heard: false)
  tab.click(if was_asked { "Use the new map" } else { "Finish with 4 points" })

  expect tab.is_visible(fewer_points)
  tab.click("Keep the old map")
  expect_tricks_in_old_map(player)
  expect saved_chart(tab, :right) == old_map(:right)
}

test "keeping an old map that another tab has forgotten opens its tricks, but doesn't save it" {
  set_time_limit(4m)
  player = Player { tab: open_sea(saved: [old_map(:right)]), eye: :right }
  tab = player.tab
  tab.click("Remap my right eye")
  player.pause_at_four_points()
  tab.click("Finish with 4 points")
  expect tab.is_visible(question)
  tab.store(:local, "logbook", logbook_text([]))
  tab.click("Keep the old map")
  expect_tricks_in_old_map(player)
  tab.click("Home")
  expect tab.has_text(css("#card-right"), "Uncharted") and saved_chart(tab, :right) is none
}

test "Forget erases whichever map is saved when it's answered" {
  tab = open_sea(saved: [chart_of(:right, samples.diamond)])
  tab.click("Forget my right eye's map")
  tab.store(:local, "logbook", logbook_text([old_map(:right)]))
  expect point_counts(tab) == [0, 12]
  tab.click("Forget")
  expect point_counts(tab) == [0, 0] and saved_chart(tab, :right) is none
}

test "an older map whose passes are far apart still opens, and outlasts the other eye's dive" {
  set_time_limit(4m)
  text = logbook_text([chart_of(:left, samples.oval)])
    .replace(`"inward":{"reach":173`, `"inward":{"reach":141`)
    .replace(`"outward":{"reach":173`, `"outward":{"reach":206`)
  player = Player { tab: open_sea(), eye: :right }
  tab = player.tab
  tab.store(:local, "logbook", text)
  tab.reload()
  older = saved_chart(tab, :left) else panic("it should be read")
  expect older.edges[2]?.inward.reach == 141 and older.edges[2]?.outward.reach == 206
  expect older.outline() == chart_of(:left, samples.oval).outline()

  tab.click("Map my right eye")
  player.pause_at_four_points()
  tab.click("Finish with 4 points")
  tab.reload()
  expect point_counts(tab) == [12, 4]
  expect saved_chart(tab, :left) == older
}

test "with storage full, a new map gets its tricks and a warning, and the saved maps are unharmed" {
  set_time_limit(4m)
  player = Player { tab: open_sea(saved: [old_map(:left), old_map(:right)]), eye: :right }
  tab = player.tab
  before = tab.stored(:local, "logbook")
  tab.set_storage_full(true)
  tab.click("Remap my right eye")
  player.pause_at_four_points()
  tab.click("Finish with 4 points")
  tab.click("Use the new map")
  expect_tricks_in_new_map(player)
  expect tab.is_visible(unsaved_notice)
  expect tab.stored(:local, "logbook") == before

  // The new map stays in this tab, and is saved with the next change that has room.
  tab.click("Home")
  expect point_counts(tab) == [12, 4]
  expect point_counts(open_tab("/")) == [12, 12]
  tab.set_storage_full(false)
  tab.click("Forget my left eye's map")
  tab.click("Forget")
  expect not tab.is_visible(unsaved_notice)
  tab.reload()
  expect point_counts(tab) == [0, 4]
}

test "with storage full, forgetting a map warns that it wasn't saved, and spares the other eye" {
  tab = open_sea(saved: [old_map(:left), chart_of(:right, samples.diamond)])
  tab.set_storage_full(true)
  tab.click("Forget my left eye's map")
  tab.click("Forget")
  expect tab.is_visible(unsaved_notice)
  expect point_counts(tab) == [0, 4]
  tab.click("Remap my right eye")
  expect not tab.is_visible(unsaved_notice)
  tab.reload()
  expect point_counts(tab) == [12, 4]
}

test "the warning of a failed save keeps out of a seat check" {
  tab = open_sea(saved: [old_map(:left), old_map(:right)])
  tab.set_storage_full(true)
  tab.click("Forget my left eye's map")
  tab.click("Forget")
  for button in ["Watch the tricks with my right eye", "Find my seat", "Back to the tricks"] {
    tab.click(button)
    expect tab.is_visible(unsaved_notice) == (button != "Find my seat")
  }
}

test "the browser asks before a reload loses a dive's points or an unsaved map, and only then" {
  set_time_limit(6m)
  player = Player { tab: open_sea(), eye: :right }
  tab = player.tab
  moment = each("no points", "points", "unsaved", "saved")
  if moment == "no points" {
    player.begin()
  } else {
    tab.click("Map my right eye")
    player.pause_at_four_points()
    tab.set_storage_full(moment == "unsaved")
    if moment != "points" { tab.click("Finish with 4 points") }
  }

  tab.reload()
  expect tab.browser_messages().has("Leave site?") == (moment is "points" | "unsaved")
}

test "a second save that fails is warned of too, after the first warning was dismissed" {
  tab = open_sea(saved: [old_map(:left), old_map(:right)])
  tab.set_storage_full(true)
  for eye in Eye.all {
    tab.click("Forget my {eye.name} eye's map")
    tab.click("Forget")
    expect tab.is_visible(unsaved_notice)
    tab.click("Dismiss")
    expect not tab.is_visible(unsaved_notice)
  }
}

type Meanwhile = still_full | room_made | saved_elsewhere

test "after a failed save, the next change warns exactly when it isn't saved, and erases nothing" {
  set_time_limit(6m)
  player = Player { tab: open_sea(saved: [old_map(:left), old_map(:right)]), eye: :right }
  tab = player.tab
  tab.set_storage_full(true)
  tab.click("Forget my left eye's map")
  tab.click("Forget")
  tab.click("Dismiss")

  meanwhile = Meanwhile.all[each(0..Meanwhile.all.size)]
  elsewhere = chart_of(:left, samples.oval)
  if meanwhile != :still_full { tab.set_storage_full(false) }
  if meanwhile == :saved_elsewhere {
    tab.store(:local, "logbook", logbook_text([elsewhere, old_map(:right)]))
  }

  if each("remap", "forget") == "remap" {
    tab.click("Remap my right eye")
    player.pause_at_four_points()
    tab.click("Finish with 4 points")
    tab.click("Use the new map")
  } else {
    tab.click("Forget my right eye's map")
    tab.click("Forget")
  }

  is_saved = saved_chart(tab, :right) != old_map(:right)
  expect tab.is_visible(unsaved_notice) == not is_saved
  expect is_saved == (meanwhile == :room_made)
  if meanwhile == :saved_elsewhere { expect saved_chart(tab, :left) == elsewhere }
}

test "whatever is wrong with one eye's saved map, the other's is shown, and saving still works" {
  set_time_limit(2m)
  eye = each(Eye.left, Eye.right)
  honest = json.encode(chart_of(eye, samples.diamond))
  damaged: Text = each(
    honest.replace(eye.name, eye.other().name),
    honest.replace(`"answered":"up"`, `"answered":"down"`),
    honest.replace(`"reach":150`, `"reach":-1`),
    honest.replace("null,null,", ""),
    honest.replace("center", "middle"),
    "[7]",
  )
  both = logbook_text([chart_of(eye, samples.diamond), chart_of(eye.other(), samples.oval)])
  text = both.replace(honest, damaged)
  tab = open_sea()
  tab.store(:local, "logbook", text)
  tab.reload()
  expect point_counts(tab) == Eye.all.map(it => if it == eye { 0 } else { 12 })

  // The damaged text is set aside, in case a later release can read it.
  tab.click("Forget my {eye.other().name} eye's map")
  tab.click("Forget")
  expect tab.stored(:local, "logbook") == logbook_text([])
  expect tab.stored_keys(:local).any(key => tab.stored(:local, key) == text)
}
