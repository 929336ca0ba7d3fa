import test_tabs { css, open_tab, wait }
import ./player { is_within, logbook_text, open_sea }
import ./rules/samples { chart_of, lopsided }

with test_tabs

test "the first screen shows the pearl and the lure, and says that it's a toy" {
  tab = open_tab("/")
  wait(100ms)

  // The sea is drawn at four fifths of its size, 40 pixels down.
  expect tab.color_at(css(".stage canvas"), 208.0, 360.0).r == 255
  expect tab.color_at(css(".stage canvas"), 808.0, 420.0).g == 255
  expect tab.color_at(css(".stage canvas"), 780.0, 420.0).g < 90
  expect tab.has_text(css("footer"), "Nothing that it shows has any medical meaning.")
}

const uncharted = "Uncharted. A dive takes about three minutes."

test "each card shows its own eye's outline and figures" {
  // The kite has half the area of a 300 by 300 diamond, which holds 81 moons. The twelve-sided
  // patch has one and a half times it.
  kite = chart_of(:left, [100, 0, 0, 200, 0, 0, 50, 0, 0, 100, 0, 0])
  tab = open_sea(saved: [kite, chart_of(:right, [150; 12])])
  expect tab.texts(css(".eye-card p")) == [
    "4 of 12 edge points, and about 40 full moons in area.",
    "12 of 12 edge points, and about 120 full moons in area.",
  ]

  // The left eye's outer side is on the left. The kite's middle is 775 out, which sets its scale.
  expect tab.attribute(css("#card-left .thumbnail path"), "d") == "M-38 0L0 77L19 0L0 -38Z"
}

test "a card shows the whole of a lopsided outline, clear of its words, on any screen" {
  set_time_limit(2m)
  spoke = each(0, 3, 6, 9)
  wide = lopsided(spoke).map(reach => 2 * reach)
  tab = open_sea(saved: [chart_of(:left, lopsided(spoke)), chart_of(:right, wide)])
  for (width, height) in [(390, 700), (1366, 640)] {
    tab.resize(width, height)
    for card in ["#card-left", "#card-right"] {
      picture = tab.bounding_box(css("{card} svg.thumbnail"))
      expect is_within(picture, tab.bounding_box(css(card)))
      words = tab.bounding_boxes(css("{card} :is(h2, p, button)"))
      expect not words.any(box => box.overlaps(picture))

      // There's the outline and a dot for each point, and they aren't shrunk to a speck.
      marks = tab.bounding_boxes(css("{card} svg.thumbnail > *"))
      expect marks.size == 13 and marks.all(mark => is_within(mark, picture))
      expect max(marks[0].width, marks[0].height) > 0.45 * picture.width
    }
  }
}

test "forgetting an eye asks first, lasts, and leaves the other eye's map in every tab" {
  tab = open_sea(saved: [chart_of(:left, samples.oval), chart_of(:right, samples.diamond)])
  other_tab = open_tab("/")
  tab.click("Forget my left eye's map")
  tab.click("Cancel")
  expect tab.count(css("svg.thumbnail")) == 2

  tab.click("Forget my left eye's map")
  tab.click("Forget")
  tab.reload()
  expected: List<Text> = [uncharted, "4 of 12 edge points, and about 80 full moons in area."]
  expect tab.texts(css(".eye-card p")) == expected
  expect other_tab.texts(css(".eye-card p")) == expected
}

test "a tab that hasn't heard of the other eye's new map doesn't erase it" {
  left = chart_of(:left, samples.oval)
  tab = open_sea(saved: [left])
  both = logbook_text([left, chart_of(:right, samples.diamond)])
  tab.store(:local, "logbook", both, is_heard: false)
  tab.click("Forget my left eye's map")
  tab.click("Forget")
  tab.reload()
  expect tab.count(css("#card-left svg.thumbnail")) == 0
  expect tab.count(css("#card-right svg.thumbnail")) == 1
}

test "a remapping that's abandoned keeps the old map" {
  tab = open_sea(saved: [chart_of(:right, samples.diamond)])
  before = tab.texts(css(".eye-card p"))
  tab.click("Remap my right eye")
  tab.click("Begin")
  wait(2s)
  tab.click("Home")
  expect tab.texts(css(".eye-card p")) == before
}

test "a saved map that breaks a rule gets no tricks" {
  tab = open_sea(saved: [chart_of(:right, samples.diamond)])
  saved = tab.stored(:local, "logbook") else ""
  tab.store(:local, "logbook", saved.replace(`"answered":"up"`, `"answered":"down"`))
  tab.reload()
  expect tab.texts(css(".eye-card p")) == [uncharted, uncharted]
}

test "a damaged map doesn't take the other eye's with it" {
  tab = open_sea(saved: [chart_of(:left, samples.oval), chart_of(:right, samples.diamond)])
  saved = tab.stored(:local, "logbook") else ""
  tab.store(:local, "logbook", saved.replace(`"inward":{"reach":150`, `"inward":{"reach":15`))
  tab.reload()
  expect tab.count(css("#card-left circle")) == 12
  expect tab.texts(css("#card-right p")) == [uncharted]
}

test "the controls keep out of each other's way, and the arrow is in the pearl, on any screen" {
  set_time_limit(2m)
  (width, height) = each((390, 700), (667, 320), (740, 340), (820, 1100), (1366, 640))
  tab = open_sea()
  tab.resize(width, height)
  expect not tab.overflows_horizontally(css("html"))
  tab.click(each("Map my left eye", "Map my right eye"))
  expect not tab.bounding_box(css(".briefing")).overlaps(tab.bounding_box(css(".bar")))

  tab.click("Begin")
  for _ in 0..2 {
    wait(1500ms)
    tab.press("space")
  }

  arrow = tab.bounding_box(css(".pearl"))
  (x, y) = (arrow.x + arrow.width / 2.0, arrow.y + arrow.height / 2.0)
  expect tab.color_at(css(".stage canvas"), x, y).g == 0xf7
}

test "the briefing leaves the bar, the pearl and Begin in reach, in a window of any usual size" {
  set_time_limit(4m)
  tab = open_sea()
  tab.click("Map my right eye")
  for width in [568, 640, 667, 740, 761, 844, 932, 1280] {
    for height in [300, 320, 360, 430, 560, 601, 720] {
      tab.resize(width, height)
      (briefing, bar) = (tab.bounding_box(css(".briefing")), tab.bounding_box(css(".bar")))
      pearl_top = F64(height) / 2.0 - 63.0 * min(F64(width) / 1600.0, F64(height) / 900.0)
      expect bar.y + bar.height <= briefing.y and briefing.y + briefing.height <= pearl_top
      expect is_within(tab.bounding_box("Begin"), tab.bounding_box(css(".stage")))
    }
  }
}

test "random clicks and keys don't break the page" {
  set_time_limit(4m)
  open_sea(saved: [chart_of(:left, samples.oval)]).run_random_steps(60)
}
