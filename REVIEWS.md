# Reviews

## 2027-01-09, at 331bcf4

**Tried.** On the rules alone, with the pretend player: about 24,000 drawn patches, each mapped and
then checked from another seat, and 60,000 more dives with late presses. They had tilted patches, slow
hands, early finishes and lost spokes. In Chromium: both eyes' fits in seven sizes of window, double
clicks, random steps, a map forgotten in a second tab, and leaving a remap just as it ends. I saw no
panic, no lost map, and no prop that moved after "Home". I tried no real phone.

Each bug was seen in Chromium, with the right eye and a window of 800 by 450. The player names every
arrow correctly, and presses 0.35 seconds after the light goes or comes back, unless it says otherwise.

### Bug 1: a map whose dive ran to its end can be refused a fit, however often the player tries

- **Input.** The patch is the circle of radius 130 that's 700 out and 70 down. In the dive, the 1st,
  22nd and 26th presses take two seconds. (For `circle.play`, that's 40 delays of 350ms, with 2s at 0,
  21 and 25.) The dive ends by itself with 10 points, each within about a unit of the true edge. The
  player then makes a check at 110%, turned 4°, with no slips, and chooses "Try again" at each refusal.
- **Right answer.** A fit of about 110% and 4°, in 75 seconds. README.md promises that for "a map whose
  dive ran to its end", and only warns of refusals for one that was finished early.
- **What it did.** All six checks in the six minutes ended with "This doesn't match the map. I found
  your edge too far outside the outline." The tricks keep the saved outline, in which the clownfish
  and the pufferfish show from that seat.
- **How far it goes,** on the rules alone. At 110% that map was refused at every turn and pace that I
  tried, from -5° to 5° and 0.2 to 1 second. It's refused at 100%, turned 4°, too. Of the 60,000 dives
  with one to five late presses, 186 ran to their end and then got no fit, some from the map's own seat
  and some with 11 points.

### Bug 2: a remap that's been left still asks to replace the map

- **Input.** The eye has that circle's map of 12 points. Remap it with the dive of bug 1. Half a second
  after "All done", choose "Home". A second later, answer "Leave" to "You'll lose its 10 edge points".
- **Right answer.** Home, with the old map and no more questions. The player has given the dive up.
- **What it did.** Home appeared, and then "Replace your right eye's map?" opened over it. That also
  happens if "Leave" comes three seconds after "Home". In that case, I tried both answers. "Use the new
  map" saved the 10 abandoned points over the 12, and either answer left Home for the tricks.

### Bug 3: a patch that ends just short of the shore gets no fit

- **Input.** The map is of the circle of radius 195 that's 900 out and 90 down, from a dive with no
  slips. The check is at 120%, with no turn. The patch and the outline then end 1,314 out, and the
  shore is at 1,320.
- **Right answer.** A fit, since README.md only excuses a patch that reaches past the shore.
- **What it did.** It said "The light never came back". On the rules alone, six minutes of "Try again"
  gave no fit. I only saw this within about six units of the shore.

### For the owner to decide

README.md names most of these gaps. All but the last were tried on the rules alone.

- **Two late presses on one spoke can agree on a false point.** Take `pretend.oval`, with the delays at
  0, 3, 4, 5 and 14 set to 2.5, 1.5, 2, 2 and 2 seconds. The map has 12 points, one of them 61 units off
  the edge. A check at 120% is then accepted as 118%, and the angelfish shows. It was the only one of
  the 60,000 dives whose fit showed a prop. README.md only warns of one late press, and of 20 units.
- **Pressing every four seconds without looking finishes a map** of 9 points, if the arrows are right.
- **A small move shows props, with no warning.** With the circle's map, the pufferfish shows at 97%,
  and five of the seven props show at 105%.
- **It isn't only large patches that an early finish leaves with no fit.** A circle of radius 110, 514
  out and 145 down, was mapped at a second a press and cut to its first four points. It got no fit at
  93%, turned -2°. The 50 units are settled, but nothing at "Finish with 4 points" warns of this.
- **Open tricks outlast a map that another tab forgets.** The badge still gives the fit until "Home",
  though README.md says that the fit ends with its map. That may well be the kinder way.
