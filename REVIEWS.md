# Reviews

Bugs 1 to 6 have since been fixed. The gaps for the owner are still open.

## 2027-01-09, at 331bcf4

**Tried.** On the rules alone, with the pretend player: about 24,000 drawn patches, each mapped and
then checked from another seat, and 60,000 more dives with late presses. They had tilted patches, slow
hands, early finishes and lost spokes. In Chromium: both eyes' fits in seven sizes of window, double
clicks, random steps, a map forgotten in a second tab, and leaving a remap just as it ends. I saw no
panic, no lost map, and no prop that moved after "Home". I tried no real phone.

Each bug was seen in Chromium, with the right eye and a window of 800 by 450. The player names every
arrow correctly, and presses 0.35 seconds after the light goes or comes back, unless it says otherwise.

### Bug 1: a map whose dive ran to its end can be refused a fit, however often the player tries

- **Input.** The patch is the circle of radius 130 that's 700 out and 70 down. In the dive, the 1st,
  22nd and 26th presses take two seconds. (For `circle.play`, that's 40 delays of 350ms, with 2s at 0,
  21 and 25.) The dive ends by itself with 10 points, each within about a unit of the true edge. The
  player then makes a check at 110%, turned 4°, with no slips, and chooses "Try again" at each refusal.
- **Right answer.** A fit of about 110% and 4°, in 75 seconds. README.md promises that for "a map whose
  dive ran to its end", and only warns of refusals for one that was finished early.
- **What it did.** All six checks in the six minutes ended with "This doesn't match the map. I found
  your edge too far outside the outline." The tricks keep the saved outline, in which the clownfish
  and the pufferfish show from that seat.
- **How far it goes,** on the rules alone. At 110% that map was refused at every turn and pace that I
  tried, from -5° to 5° and 0.2 to 1 second. It's refused at 100%, turned 4°, too. Of the 60,000 dives
  with one to five late presses, 186 ran to their end and then got no fit, some from the map's own seat
  and some with 11 points.

### Bug 2: a remap that's been left still asks to replace the map

- **Input.** The eye has that circle's map of 12 points. Remap it with the dive of bug 1. Half a second
  after "All done", choose "Home". A second later, answer "Leave" to "You'll lose its 10 edge points".
- **Right answer.** Home, with the old map and no more questions. The player has given the dive up.
- **What it did.** Home appeared, and then "Replace your right eye's map?" opened over it. That also
  happens if "Leave" comes three seconds after "Home". In that case, I tried both answers. "Use the new
  map" saved the 10 abandoned points over the 12, and either answer left Home for the tricks.

### Bug 3: a patch that ends just short of the shore gets no fit

- **Input.** The map is of the circle of radius 195 that's 900 out and 90 down, from a dive with no
  slips. The check is at 120%, with no turn. The patch and the outline then end 1,314 out, and the
  shore is at 1,320.
- **Right answer.** A fit, since README.md only excuses a patch that reaches past the shore.
- **What it did.** It said "The light never came back". On the rules alone, six minutes of "Try again"
  gave no fit. I only saw this within about six units of the shore.

### For the owner to decide

README.md names most of these gaps. All but the last were tried on the rules alone.

- **Two late presses on one spoke can agree on a false point.** Take `pretend.oval`, with the delays at
  0, 3, 4, 5 and 14 set to 2.5, 1.5, 2, 2 and 2 seconds. The map has 12 points, one of them 61 units off
  the edge. A check at 120% is then accepted as 118%, and the angelfish shows. It was the only one of
  the 60,000 dives whose fit showed a prop. README.md only warns of one late press, and of 20 units.
- **Pressing every four seconds without looking finishes a map** of 9 points, if the arrows are right.
- **A small move shows props, with no warning.** With the circle's map, the pufferfish shows at 97%,
  and five of the seven props show at 105%.
- **It isn't only large patches that an early finish leaves with no fit.** A circle of radius 110, 514
  out and 145 down, was mapped at a second a press and cut to its first four points. It got no fit at
  93%, turned -2°. The 50 units are settled, but nothing at "Finish with 4 points" warns of this.
- **Open tricks outlast a map that another tab forgets.** The badge still gives the fit until "Home",
  though README.md says that the fit ends with its map. That may well be the kinder way.

## 2027-01-09, at e3a4b2a

The code hasn't changed since the review above, so its three bugs are still open. This one looked elsewhere.

**Tried.** In Chromium, on the built site: pinching, the browser's zoom, whether each button can be
clicked in 33 sizes of window, and whether anything covers the lure. Also two tabs diving at once,
storage that's full or blocked, and saved text that's cut short. On the rules alone: about 25,000
dives, with uneven hands, wrong arrows, pauses or only four points, and 700 checks with late presses.
I saw no panic, and every dive on the rules that was left to run came to its end. I tried no real phone.

Each bug was seen in Chromium, with the right eye and the circle of radius 130 that's 700 out and 70
down. The window is 800 by 450, unless it says otherwise. The player holds still, names every arrow
correctly, and presses 0.35 seconds after the light goes or comes back.

### Bug 4: pinching to zoom spoils the map, with no warning

- **Input.** Pause a dive at six points. Pinch out on the trackpad, over the pearl, until the page is
  at 110%. Choose "Carry on", and finish. The patch stays where it was on the screen.
- **Right answer.** "The sea has changed size", with "Start again" in place of "Carry on". README.md
  promises that whenever the sea is drawn more than 1% larger, and says that a map's points are all
  measured in a sea of one size.
- **What it did.** The shrimp said "Keep your head still", offered "Carry on", and then celebrated a
  map of 12 points, which was saved. Its outline is jagged, with points up to 71 units off the edge
  once the zoom is undone. The clownfish is half its size, and the starfish a third. No prop showed.
- **How far it goes.** A pinch with two fingers on an emulated touch screen, to 168%, also left "Carry
  on". A trackpad's pinch during a pass doesn't pause the dive. After a pinch to 110% in the tricks,
  the badge still gives the seat fit, though on the rules all seven props then show. The browser's
  own zoom, from 67% to 200%, rightly gave an ordinary pause.

### Bug 5: in some upright windows, the buttons are covered and can't be clicked

- **Input.** With a saved map, choose "Watch the tricks" in a window of 640 by 650, as on half of a
  laptop's screen. Click the middle of "Find my seat". Then try 720 by 780.
- **Right answer.** The seat check opens. README.md says that every trick offers it.
- **What it did.** At 640 by 650, the tricks' tabs wholly cover "Find my seat" and "Next trick", and
  the click chose "Close the shoal". At 720 by 780, "This works best with the screen turned sideways"
  is written across both buttons, and a click in the middle of either did nothing.
- **How far it goes.** At 640 by 650, the middles of a dive's four answer buttons are covered too. On
  a small phone's 375 by 553, that sentence runs through "Begin". Three taps on it did nothing, and
  only one on its bottom edge worked. There the briefing also hides most of "Home" and "Sound". I saw
  covered buttons at 360 by 560, 375 by 629, 640 by 680 and 768 by 780 too, but not at 390 by 700, or
  in any window that's wider than it's tall.

### Bug 6: if the page can't save, the "Sound" switch can cost a dive's points

- **Input.** Fill the browser's storage. Choose "Map my right eye", turn "Sound" off, and choose
  "Begin". Pause at three points, and choose "Dismiss" on "Your changes couldn't be saved on this
  device", which has been over the sea since the switch was used.
- **Right answer.** "Carry on", with the three points. The player never touched the window.
- **What it did.** It said "The sea has changed size. Put the window back to keep your points", and
  offered only "Start again". A scroll bar had come and gone with the notice. Using the switch again
  didn't bring back "Carry on".
- **How far it goes.** It's the same if storage is refused outright. Using the switch in the middle of
  a dive that has points stops it with those words too, at 1280 by 720 and 1440 by 820 as well. That
  way round, "Dismiss" does bring back "Carry on", but nothing says so.

### For the owner to decide

README.md names the first two gaps. The first and the last were tried on the rules alone.

- **A head that moves in a pause spoils the map, with no warning.** Moving to 105% after seven points
  gave a map of 12 with points 41 units off, in which the pufferfish shows. At 110% they're 83 off.
- **A tab can go on diving when it can no longer save.** Its save failed, room was made, and another
  tab saved. A whole new remap in the first tab was then celebrated, and was gone after a reload. The
  warning only comes after the dive, and doesn't say that a reload is needed.
- **"Forget" can erase a newer map than the one that it asked about.** With the question open over a
  map of 4 points, another tab saved one of 12, and "Forget" erased that. A remap would have asked again.
- **"Keep the old map" can leave the eye with none,** if another tab forgets it while the question is
  open. The tricks open with the old map, and Home then says "Uncharted".
- **An uneven hand can get a fit in which a prop shows.** With each press drawn from 0.2 to 1 second,
  in the dive and the check, that happened to 5 of 1,500 patches. From 0.2 to 0.7, it happened to none.
