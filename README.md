# Where the Lure Vanishes

Each of your eyes has a patch that sees nothing. This page maps it with an anglerfish's drifting
light, and then hides whole fish in it. It's a toy, and nothing that it shows has any medical meaning.

It's written in Stet, whose pages are experimental, and has only been run in Chromium.

    stet run --watch    # serves the page, and prints its address
    stet prove          # proves the claims
    stet test           # takes a few minutes, since it plays whole dives in Chromium

## How to play

1. Choose an eye, cover the other, and stare at the shrimp's pearl. Lean in or out until the lure
   is gone, and then keep your head still.
2. Press Space, or tap the sea, whenever the drifting lure vanishes or comes back.
3. At the end of each pass, a tiny arrow flashes in the pearl. Answer with that arrow key or button.

Two sweeps find the patch, and then its edge is probed inward and outward along twelve spokes.
Escape pauses, and so does leaving or resizing the window, or pinching to zoom. From a pause you can
finish early, once the points go all the way round, which takes as few as four.

While the sea is drawn more than 1% larger or smaller than when any of the dive's points was kept,
the shrimp says that it has changed size, and offers "Start again" in place of "Carry on". That drops
the points and begins the search. Putting the window back, or pinching back, brings back "Carry on",
with the points.

A slow press in a sweep may cost some extra passes. If the sweeps were too far off to trace from,
the shrimp says "I've lost the patch". That happens once four retries of spokes have failed, for
want of a press or of agreement, while the outline still has a gap of more than a quarter turn.
"Carry on" then drops the dive's points and starts the search again.

**The lure drifts more slowly for a slow hand.** Each pair of passes shows how long your presses
take, since a late press makes the inward pass short and the outward one long. While the median of
two pairs or more is over half a second:
- The lure slows on the spokes, just enough that your passes should use 85% of the gap that they're
  allowed. One late press doesn't slow it.
- One failed retry loses the patch, if the sweeps were made before your pace was known. The next
  sweeps allow for that pace.

The sweeps themselves slow to 35% of their speed once two searches have failed, because the patch
was lost, the second sweep missed it, or the light never came back. All of this lasts for one dive.

**The limit is one second a press.** The lure slows no further, so at 1.2 seconds you may never
finish. At one second, a dive takes about five minutes.

Then come the tricks: three fish are swallowed, a cut strand of kelp mends, a shoal closes over a
starfish, and a jelly loses its heart. Finished maps are saved in your browser, and the shrimp
celebrates each new one with its counts of points and full moons. When you come back, "Line up" helps
you find roughly the same seat, and "Find my seat" fits the tricks to it.

A remap asks before it replaces a better map: one that has more points, or room for a trick that the
new one hasn't. Nothing is saved until you answer, Escape keeps the old map, and the tricks open with
the one that you kept. Any other remap replaces the map without asking.

## Find my seat

A map is only true from the seat where it was made. Sitting nearer or farther scales the patch about
the pearl, and tilting your head turns it. So every trick offers "Find my seat".

**The check.** Lean until the light is gone, choose "Begin", and hold still. With the outline hidden,
two sweeps find the patch, and the lure measures its edge in four places or more, until they go all
the way round. Each place follows the rules for a new edge point, and if one fails, other spokes stand
in for it. With no slips, at 0.35 seconds a press, it takes about 55 seconds, and 75 at most.

If a long side of the map cuts off much of the patch, the check takes longer. Its sweeps are then half
as fast, and its spokes start off the middle, so that no place falls in the part that's cut off.

Whatever would pause a dive ends the check and drops its places. The shrimp says why, and offers "Try
again" and "Back to the tricks". They take two seconds to appear, so a late press chooses neither.
"Try again" sets off at once, and keeps only what's known of your pace.

**The fit.** The page finds the scale and turn that carry the saved outline onto those places. It
accepts them only if no place is more than 20 units inside the fitted outline, or more than 50
outside it, and that outline is wholly in the sea. Otherwise the shrimp says which failed, and offers
"Remap" too. After a fit your trick starts again, and the shrimp gives the scale and the turn. Every
trick, its scenery and the "Outline" switch then use the fitted outline, and props are sized afresh,
with the full margin. A badge at the top gives the figures of the fit in use, or says "Saved map".

**How long it lasts.** Each eye holds on to its latest fit when you go Home. Its card gives the fit's
figures, beside the saved map's picture and counts. "Watch the tricks" opens with the fit, at "Line
up", and the shrimp doesn't announce it again. A fit is never saved, and neither a check nor a fit
changes a saved map. A fit ends with any of these:
- "Drop the fit" on its card, which asks no question.
- A reload.
- "Begin" in that eye's next check. So going Home in the middle of a check leaves that eye with none.
- The end of the map that it was made for, when that's forgotten or replaced, in this tab or another.
  A remap that you leave, or that ends in "Keep the old map", keeps the fit.

While the sea is drawn more than 1% larger or smaller than during the check, the shrimp says so, and
the tricks use the saved map. The eye still has its fit, so its card still gives it.

**Its limits.** If you hold still and report truly, at any steady pace from 0.2 to 1 second, you
should have a fit in which no prop shows within six minutes. That's for usual patches, from 85% to
120% of the map's scale and turned up to 5° either way, where the fitted outline stays in the sea.
The six minutes are for a map whose dive ended by itself, with its points within 8 units of the true
edge, and for a patch that doesn't reach past the shore. The 75 seconds need a dive with no slips too.
- **A very lopsided map can still get no fit,** and then needs a remap. It mostly takes spokes that began
  near the patch's edge, and then two neighbors given up. It happened to none of 8,800 simulated
  dives with up to ten late presses, and to one of as many on tilted patches. With spokes dropped at
  random, and the points up to 8 units off, it was one map in a thousand. About as many of those
  got a fit that was over 2 percentage points or 1.5° off, though no prop showed.
- A map that was finished early is checked in the same way, but nothing is promised for it.
- The fitted outline can be a few units off, so a patch within 8 units of the shore may be refused
  with "That runs out of the sea".
- The sweeps have to cross the patch itself. If that reaches past the shore, the check usually ends
  with "The light never came back", even if the outline would just have stayed in the sea.

## The rules

The rules are in site/src/rules, which has no vars or views. Distances are in sea units, and the sea
is 1,600 wide. The proofs cover calls that return, and don't rule out a panic.

Below, a chart is one eye's map, and the logbook holds the two that are saved. A survey is all that a
dive has measured so far, and a tracing is the part of it that runs along the spokes.

**An edge point is kept only when its inward and outward passes roughly agree.**
- Proved: every edge point holds an inward and an outward pass of one spoke, and a chart keeps it
  under that spoke. The shorter pass is at least two thirds of the longer, and the point lies
  halfway between them. An outline has a corner for each such point, and no others.
- Proved: in a new map, each point's passes are also at most 40 units apart, so it's within 20 units
  of both. That an older map still opens, even if its passes are farther apart, is only tested.
- Proved: a pass is recorded with the spoke and heading that the lure was given. That path starts
  and ends on the spoke, and never runs the wrong way, though the shore may cut it to nothing. The
  spokes don't move during a tracing. Two passes that meet both rules are kept, but none waits
  through a pause.
- Only tested: that the spokes are 30° apart, that the lure is drawn along its path, that a press is
  turned into the right distance, and that the corners are joined in order.

**A map's points are all measured in a sea of one size.**
- Proved: the sea's size is noted with each point, and no two of those sizes differ by more than 1%
  of the first. Any change of size pauses the dive, and loses no point.
- Proved: you can carry on from a pause exactly when the sea is within that 1% of every point's
  size. "Start again" does nothing until it's offered.
- Only tested: that the page measures the sea rightly, for each mix of window, zoom and pinch, and
  that nothing which it shows or takes away changes that size. Also what the pause shows, and when.

**A pass with a failed check on the shrimp is discarded.**
- Proved: both passes of every edge point had their arrow named correctly. Recording a pass with a
  wrong or missing answer leaves the survey exactly as it was, in the opening sweeps too.
- Only tested: that the page shows all four arrows, each pointing the way that it's judged, and
  passes on the answer that was given.

**The two eyes keep separate records.**
- Proved: a dive never changes its eye, its chart carries that eye, and the logbook can hold it
  under no other. Recording or forgetting one eye's chart leaves the other's unchanged. Putting a
  chart in the form that's saved, and taking it out again, gives the same chart.
- Proved, by Stet's experimental model of a page: "Forget" does nothing until the player has said
  yes to a question. That it's the eye that they were asked about is only tested.
- Checked at each load: a saved map keeps the rules above, apart from the 40 units.
- Only tested: the saved text, and saving it in the browser, including over an older map, beside
  another tab, and with the storage full. Also showing each chart for its own eye, on its own side,
  and that damage to one eye's saved map spares the other's.

**A saved map is never replaced by a poorer one unless the player has just agreed.**
- Proved: a map that's judged poorer is refused, unless the map that it would replace is the very one
  that the player has given up. No other map is refused, and a refusal changes nothing.
- Proved: which map has fewer points, and which tricks the new one has lost the room for. "Room for a
  trick" means that the tricks would stage at least one of its props.
- Proved, by Stet's experimental model of a page: no map is given up until the player has said yes
  to a question.
- Only tested: that either of those faults is enough for a map to be judged poorer. Also that the
  question is about that map and says the right things, and that a map which another tab has saved
  meanwhile gets a question of its own.

**Once you've left a dive, nothing of it is saved or asked about.**
- Checked by the compiler: a map is only saved by one task of the dive's screen, and a task ends
  with its screen.
- Only tested: that the question about replacing a map waits while "Leave this dive?" is open, never
  comes after "Leave", and comes once after "Stay".

**The tricks use the saved outline, or that outline carried by an accepted fit from one unbroken
check of that eye, in a sea of this size.**
- Proved: the fitted outline is used while the eye has a fit, and the sea is within 1% of its size
  during that check. Otherwise the saved outline is used. Each fitted corner is the saved one, scaled
  and turned about the pearl, to the nearest unit. "Begin" ends a fit.
- Proved: a fit comes only from the check that's under way, for that eye and that map. Its places go
  all the way round, and keep the rules for a new edge point. No place outlasts a pause, an ending or
  a change of size, and "Try again" does nothing until it's offered.
- Proved: a scale and a turn are accepted exactly when every corner is in the sea, and every place is
  judged near the outline: within 20 units if it's inside, or 50 if it's outside. This is checked on
  every call, since a search only proposes them.
- Only tested: judging whether a place is inside the outline, and whether it's near. One part of that
  is proved: the distance from a place to a single side is never taken for less than it is.
- Only tested: that the search finds the seat, to within 2 percentage points and 1.5°. So are the 75
  seconds, the six minutes, and that no prop then shows. The tests' patches are those below. Their
  maps come from dives with no slips, and from dives with late sweeps and spokes given up.
- Only tested: that the page ends a check when it's disturbed, draws the outline in use, and says the
  right things.

**Going Home from the tricks and straight back leaves every prop where it was.**
- Proved: a fit that's put away when you leave the tricks is handed back unchanged, and never with a
  check running. Leaving with no fit, or dropping one, leaves that eye with none. None of this changes
  the other eye's fit.
- Proved: a fit is only handed back for the very map that it was made for. So if another tab has
  replaced the map meanwhile, the props do move, to the new map.
- Only tested: that the page puts the fit away on each way out, that the tricks hold on to it once
  they're open, even through a resize, and that the clownfish and the light are drawn where they were.
  Also that a reload or "Forget" ends a fit, and what the cards show.

**Neither a seat check, nor keeping or dropping a fit, changes what's saved.**
- Checked by the compiler: only the dive's screen can call the function that saves a map, and only a
  card the one that forgets it. The functions that keep and drop a fit can't reach the browser's storage.
- Only tested: that the saved text is the same after a check, after "Home" and after "Drop the fit".

**Every vanishing prop fits inside the outline in use, with a margin.**
- Proved: each corner of a staged prop's footprint is on the inner side of every edge of the outline
  that its trick was given, by at least 20 units. This is checked on every call: a search proposes a pose,
  and a prop that fails the check is left out. If that leaves a trick with none, the page says so.
- Proved: the kelp's cut, and the room that each missing minnow took up, pass the same check. That's
  checked on every call too, and a hole that fails isn't made.
- Proved: in a shape that passes, no place between its corners, on a side or within, comes nearer
  than 20 units to an edge of the outline, or to anywhere beyond one.
- Only tested: that the search finds a snug pose, that the holes do get made, and that the drawing
  follows the shapes. Props are clipped to their footprints. For each trick, page tests read pixels
  all round the margin of a diamond, a slanted outline and two lopsided ones. They look 17 units in
  and 8 apart, so they could miss a stray of a few units.
- A fish fits while it rests, and is meant to be seen as it swims in and out. The kelp has no
  blades near its cut, which doesn't count as a hole.

**A card shows the whole of its outline.**
- Proved: the picture's frame holds every point's dot, however lopsided the outline is.
- Only tested: that the card draws that frame, clear of its words, on a phone and on a laptop, and
  that its scale and its count of moons don't depend on how the sweeps went.

**However the sweeps went, a player who then holds still and reports truly can finish,** at any
steady pace from 0.2 to 1 second a press.
- Proved: the spokes get at most 28 tries in all before the tracing is over or the patch is lost. A
  pass that's interrupted, or fails its check, uses up no try. The patch is never lost once the
  points make a map, and carrying on from a pause leaves the survey as it was unless the patch
  is lost. A tracing that's over has points all the way round.
- Proved: the pauses that tell you to lean only come while no point is kept. No claim covers the
  shrimp's words. A pause that you make yourself says to lean only if your head has moved.
- Only tested: that a lost patch is searched for again, and that the dive finishes with every point
  within 8 units of the true edge. The tests draw oval patches, reaction times, and late or stray
  presses in the sweeps.
- Only tested: all that's said above of a slow hand, and that a steady player finishes within ten
  minutes. The tests' patches are 450 to 950 units out, and at least 28% of that across. With a
  smaller one, a slow player can take longer.
- The patch needs room: each sweep has to be able to cross it from side to side, with time left for
  the press. If one can't, the dive pauses and asks you to lean in or out.

The page tests use a pretend player, who reads the canvas's pixels and presses as the lure crosses
a known circle, or replays a dive that was played on the rules alone. No real eye has tried the
page, so its speeds and tolerances are estimates. No test listens to the chimes.

**In an upright or square window of at least 360 by 550, every control can be seen and clicked.**
- Only tested: in a dive, a seat check and the tricks, each control and each piece of text is wholly
  in the window, and clear of the others, the pearl and the light. That's for up to 36 sizes, with and
  without a touch screen, in the tests' fonts. The hint to turn the screen is left out where there's
  no room.

## Limits

- **Your seat isn't checked after a dive's pause.** You only lean until the lure is gone, which allows
  about 15% of your distance either way, while the margin allows 3%. Points from before and after a
  pause are joined, so a head that has moved spoils the map.
- **The tricks only know your seat if you choose "Find my seat",** and can't tell if you move after it.
- **Pressing to a steady beat, without looking, can keep points.** The page can't see your eye, so
  it can't tell such a pair from a true one.
- In a small wide window, the warning of a failed save lies over the last tabs until it's dismissed.
- A press that's late by a second or so can still agree with its other pass. That puts its point up
  to 20 units from that pass, which can use up the whole margin.
- Two late presses on one spoke can agree on a false point, which was 61 units off in one case. After
  that, or with a very uneven hand, a prop can show despite a fit.
- With two tabs, "Forget" erases whichever map is saved when it's answered, and "Keep the old map"
  doesn't bring back one that the other tab forgot. Open tricks keep their map and fit until "Home".

## Choices that the brief left open

- 0.35 seconds are taken off each press, for reaction time. In a slow player's sweeps, it's their own
  time instead.
- A check fails if it isn't answered in five seconds. The page can't see your eye, so a blind guess
  passes one time in four.
- A spoke whose passes disagree, or get no press, is tried once more. Then the outline cuts straight
  across it, unless the outline still has a gap of more than a quarter turn, in which case it's
  tried again, until the patch is lost.
- A retry starts well clear of a patch of the usual size, however small the sweeps made yours look.
  For a slow hand, it goes by where the last two passes put the edge, if those were both late.
- Three wasted passes without a new point pause the dive.
- When the dive pauses by itself, its buttons take two seconds to appear, so that a late press for
  the pass can't choose one. So do they after the sea changes size, and "Start again" never gets the
  focus by itself.
- "In the sea" means where the lure can go, which is 20 units short of each edge. If a fit fails both
  tests, the shrimp says that it doesn't match the map.
- In a seat check, the lure waits two seconds at the end of a pass for a press that's on its way. Its
  sweeps go by the saved map, and don't slow down after a failed try.
- Opening "Find my seat" and going back without "Begin" keeps the fit. The light to lean by is in the
  middle of the saved map.
- The shrimp's words about a new map or a fit stay above it until you choose another trick.
- The sea's size is counted in the screen's pixels, so a pinch changes it, and the browser's own zoom
  doesn't. Two fingers can pinch during a pass too, which drops that pass.
- The count of full moons compares areas, and assumes that the middle of your outline is the usual
  15° from your gaze.
- A card's picture is centered on the outline. Both cards have the same scale, unless an outline is
  too large for it.
- A dive isn't saved until it finishes. The browser asks before you reload or leave with points
  kept, or with a change that couldn't be saved.
- A remap keeps none of the old map's points. If it ends by itself and has to ask, the question takes
  two seconds to appear. "Line up" counts as a trick. After a save that failed, a remap is compared
  with the map that this tab shows.
- If the "Sound" switch can't be saved, it holds until a reload, and the page says nothing.
- If the browser's storage is full, the page says each time that it couldn't save a map. The tab
  goes on with the new map, but what was saved before comes back after a reload, unless a later save
  has worked. If another tab saves meanwhile, this one can't save again until it's reloaded.
- If an eye's saved map is damaged, or edited to break a rule, that eye shows as uncharted. Both do
  if the saved text is no longer JSON. The next save sets the damaged text aside.

## The code

In site/src, rules/ has the logic, art/ draws on the canvas, and the files beside them are the
screens. The page uses Stet's look, icons, dialog, tabs, shortcuts and toasts. The only toast says
that a save failed. The shrimp says all the rest, since a notice in a corner would pull the eye off
the pearl.
