# Where the Lure Vanishes

Each of your eyes has a blind patch, which sees nothing at all. This web page maps that patch with an
anglerfish's drifting light, and then hides whole fish in it. It's a toy, and nothing that it shows
has any medical meaning.

## Run it

The page is written in Stet. Run this in the project's folder, and open the address that it prints,
which is usually http://127.0.0.1:8080.

    stet run --watch

## Map an eye

The page shows a picture of the *sea*. At one side a shrimp holds a *pearl*, and tells you what to
do. At the other is the anglerfish's light, which is the *lure*. Mapping one eye is called a *dive*,
and takes about three minutes. For your right eye, it goes like this:

1. Choose "Map my right eye", cover your left eye, and stare at the pearl.
2. Lean in or out until the lure is gone. Choose "Begin", and keep your head still from now on.
3. The lure drifts in a straight line, which is a *pass*. Press Space, or tap the sea, whenever it
   vanishes or comes back.
4. At the end of each pass, a tiny arrow flashes in the pearl. Answer with that arrow key or button
   within five seconds, to show that you were looking. Otherwise the pass is discarded.
5. Go on until the shrimp says "Hooray, a new map!".

The first two passes are *sweeps*, which go right across the patch to find it. After that, the lure
crosses the patch's edge in pairs of passes, one inward and one outward. A pair that agrees gives an
*edge point*. Your *map* has up to twelve of those, and joining them gives its *outline*.

**You can pause** with Escape. Leaving the window, resizing it or pinching to zoom pauses too, and
drops the pass that was under way. The dive also pauses by itself after three wasted passes without a
new point, or if a sweep doesn't get its presses. From a pause you can finish early, once the points
go all the way round, which takes as few as four.

**The sea has to stay the same size on your screen.** While it's more than 1% larger or smaller than
when any of the dive's points was kept, the shrimp says so, and offers "Start again" in place of
"Carry on". That drops the points. Putting the window back, or pinching back, brings back "Carry on",
with the points. The browser's own zoom doesn't change the sea's size.

**If the shrimp says "I've lost the patch",** the sweeps were too far off to work from. "Carry on"
then drops the points and starts the search again.

**A late press can't choose anything for you.** When a dive pauses by itself, or the sea changes
size, the buttons take two seconds to appear. So does any question after a dive that ends by itself.
"Start again" never gets the focus by itself.

## Watch the tricks

A finished dive opens the tricks. Keep your eye on the pearl, and three fish are swallowed, a cut
strand of kelp mends, a shoal closes over a starfish, and a jelly loses its heart. Each thing that
vanishes is a *prop*, and is sized to hide in your outline. The first trick, "Line up", hides the
lure, which helps you to sit roughly where you sat before.

The shrimp celebrates a new map with its number of points, and the number of full moons that have the
same area. Those words stay above it until you choose another trick.

## Find my seat

A map is only true from the *seat* where it was made, which is wherever your head was. Sitting nearer
or farther scales the patch about the pearl, and tilting your head turns it. So every trick offers
"Find my seat", which starts a short dive called a *check*.

Lean until the light is gone, choose "Begin", and play as you did in the dive. The outline is hidden,
and the lure measures your edge in four *places* or more, until they go all the way round. That
usually takes about 55 seconds.

Whatever would pause a dive ends a check and drops its places. The shrimp says why, and after two
seconds it offers "Try again", which sets off at once, and "Back to the tricks".

The page then finds the scale and the turn that carry your outline onto those places. That's a *fit*.
If the fit doesn't match the places well, or its outline runs out of the sea, the shrimp says which,
and offers "Remap" too. Otherwise it gives the scale and the turn, as it does its other news, and
your trick starts again. Every trick, its scenery and the "Outline" switch now use the fitted outline,
and the props are sized afresh. A badge at the top gives the fit's figures, or says "Saved map".

**Each eye holds on to its latest fit** when you go Home, to the first screen. The eye's card there
gives the figures, and "Watch the tricks" opens with the fit, at "Line up", without announcing it
again. A fit is never saved, and never changes a saved map. It ends with any of these:
- You choose "Drop the fit" on its card, which asks no question.
- You reload the page.
- You choose "Begin" in that eye's next check. So going Home in the middle of a check leaves that eye
  with no fit, but going back before "Begin" keeps it.
- Its map is forgotten or replaced, in this tab or another. A remap that you leave, or that ends in
  "Keep the old map", keeps the fit.

While the sea is more than 1% larger or smaller than during the check, the shrimp says so, and the
tricks use the saved map. The eye still has its fit, so its card still gives it.

## Your saved maps

Each eye's map is saved in your browser when its dive finishes, and not before. The browser asks
before you reload or leave with points kept, or with a change that couldn't be saved.

An eye's card shows its map's counts, and a picture that's centered on the outline. Both cards have
the same scale, unless an outline is too large for it. "Forget" erases a map, after asking.

"Remap" starts a new dive, which keeps none of the old map's points. It asks before it replaces a
better map: one that has more points, or room for a trick that the new one hasn't, counting "Line
up". Nothing is saved until you answer, Escape keeps the old map, and the tricks open with the one
that you kept. Any other remap replaces the map without asking.

If the browser's storage is full, the page says each time that it couldn't save a map. The tab goes
on with the new map, and compares a remap with that one. What was saved before comes back after a
reload, unless a later save has worked. If the "Sound" switch can't be saved, it holds until a
reload, and the page says nothing.

If an eye's saved map is damaged, or edited to break a rule, that eye shows as uncharted. Both do if
the saved text is no longer JSON. The next save sets the damaged text aside.

## How it measures

You don't need any of this to play. Distances are in *units*, and the sea is 1,600 of them wide in
any window. The lure stays 20 units short of each edge, which is the *shore*, and "in the sea" means
within that. The sea's size is counted in the screen's pixels.

The tests have a pretend player, whose patch is a circle of radius 130 that's 700 units out from the
pearl and 70 down. This plays their dive, and prints the first four of its twelve edge points:

    $ stet eval site/src/rules/dive.stet 'circle.map(:right).outline()[..4].map(p => (p.x, p.y))'
    circle.map(:right).outline()[..4].map(p => (p.x, p.y)) => [(830, 72), (812, 136), (766, 181), (702, 200)]

**A dive** makes its pairs of passes along twelve *spokes*, which fan out like a clock's hours from
the middle that the sweeps found. It takes 0.35 seconds off each press, for reaction time.
- A pair agrees if its passes are at most 40 units apart, and the shorter is at least two thirds of
  the longer. Its point is halfway between them.
- The points go all the way round if they leave no gap of more than a quarter turn.
- A spoke whose passes disagree, or get no press, is tried once more. So a slow press in a sweep may
  cost some extra passes. A retry starts well clear of a patch of the usual size, however small the
  sweeps made yours look.
- If the retry fails too, the outline cuts straight across that spoke, so long as the points go all
  the way round. Until they do, it's tried again, and the fourth failed retry loses the patch.

**The lure drifts more slowly for a slow hand.** Each pair of passes shows how long your presses
take, which is your *pace*, since a late press makes the inward pass short and the outward one long.
Your hand counts as slow while the median of two pairs or more is over half a second, so one late
press isn't enough. Then:
- The lure slows on the spokes, just enough that your passes should use 85% of the gap that they're
  allowed. A retry goes by where the last two passes put the edge, if those were both late.
- One failed retry loses the patch, if the sweeps were made before your pace was known. The next
  sweeps take your own time off each press.

The sweeps themselves slow to 35% of their speed once two searches have failed, because the patch
was lost, the second sweep missed it, or the light never came back. All of this lasts for one dive.

**A check** keeps each place by the rules for an edge point, and if one fails, other spokes stand in
for it. It differs from a dive in these ways:
- The light to lean by is in the middle of the saved map. The sweeps go by that map too, and don't
  slow down after a failed try. "Try again" keeps only what's known of your pace.
- The lure waits two seconds at the end of a pass, for a press that's on its way.
- If a long side of the map cuts off much of the patch, the sweeps are half as fast, and the spokes
  start off the middle, so that no place falls in the part that's cut off.

**A fit** is accepted only if no place is more than 20 units inside the fitted outline, or more than
50 outside it, and that outline is wholly in the sea. If it fails both tests, the shrimp says that it
doesn't match the map.

**A prop** keeps a *margin* of 20 units from the outline, whether that's the saved one or a fitted one.

## What's proved, and what's only tested

    stet prove    # takes about a minute
    stet test     # takes about ten, since it plays whole dives in Chromium

What's proved holds for every input, in each call that returns. The proofs don't rule out a panic.
What's only tested has been tried by the pretend player, or on examples. In the page tests, that
player reads the canvas's pixels and presses as the lure crosses their circle, or replays a dive that
was played without the page. The tests check which pitches the chimes have, but none listens to them.

**An edge point is kept only when its inward and outward passes roughly agree.**
- Proved: every edge point holds an inward and an outward pass of one spoke, and a map keeps it
  under that spoke. The shorter pass is at least two thirds of the longer, and the point lies
  halfway between them. An outline has a corner for each such point, and no others.
- Proved: in a new map, each point's passes are also at most 40 units apart, so it's within 20 units
  of both. That an older map still opens, even if its passes are farther apart, is only tested.
- Proved: a pass is recorded with the spoke and heading that the lure was given. That path starts
  and ends on the spoke, and never runs the wrong way, though the shore may cut it to nothing. The
  spokes don't move until the search starts again. Two passes that meet both rules are kept, but
  none waits through a pause.
- Only tested: that the spokes are 30° apart, that the lure is drawn along its path, that a press is
  turned into the right distance, and that the corners are joined in order.

**A map's points are all measured in a sea of one size.**
- Proved: the sea's size is noted with each point, and no two of those sizes differ by more than 1%
  of the first. Any change of size pauses the dive, and loses no point.
- Proved: you can carry on from a pause exactly when the sea is within that 1% of every point's
  size. "Start again" does nothing until it's offered.
- Only tested: that the page measures the sea rightly, for each mix of window, zoom and pinch, and
  that nothing which it shows or takes away changes that size. Also what the pause shows, and when.

**A pass whose arrow is missed is discarded.**
- Proved: both passes of every edge point had their arrow named correctly. Recording a pass with a
  wrong or missing answer leaves all that the dive has measured as it was, in the sweeps too.
- Only tested: that the page shows all four arrows, each pointing the way that it's judged, and
  passes on the answer that was given.

**The two eyes keep separate records.**
- Proved: a dive never changes its eye, its map carries that eye, and it can be saved under no other.
  Saving or forgetting one eye's map leaves the other's unchanged. Putting a map in the form that's
  saved, and taking it out again, gives the same map.
- Proved, by Stet's experimental model of a page: "Forget" does nothing until the player has said
  yes to a question. That it's the eye that they were asked about is only tested.
- Checked at each load: a saved map keeps the rules above, apart from the 40 units.
- Only tested: the saved text, and saving it in the browser, including over an older map, beside
  another tab, and with the storage full. Also showing each map for its own eye, on its own side,
  and that damage to one eye's saved map spares the other's.

**A saved map is never replaced by a poorer one unless the player has just agreed.**
- Proved: a map that's judged poorer is refused, unless the map that it would replace is the very one
  that the player has given up. No other map is refused, and a refusal changes nothing.
- Proved: which map has fewer points, and which tricks the new one has lost the room for. "Room for a
  trick" means that the tricks would stage at least one of its props.
- Proved, by Stet's experimental model of a page: no map is given up until the player has said yes
  to a question.
- Only tested: that either of those faults is enough for a map to be judged poorer. Also that the
  question is about that map and says the right things, and that a map which another tab has saved
  meanwhile gets a question of its own.

**Once you've left a dive, nothing of it is saved or asked about.**
- Checked by the compiler: a map is only saved by one task of the dive's screen, and a task ends
  with its screen.
- Only tested: that the question about replacing a map waits while "Leave this dive?" is open, never
  comes after "Leave", and comes once after "Stay".

**The tricks use the saved outline, or that outline carried by an accepted fit from one unbroken
check of that eye, in a sea of this size.**
- Proved: the fitted outline is used while the eye has a fit, and the sea is within 1% of its size
  during that check. Otherwise the saved outline is used. Each fitted corner is the saved one, scaled
  and turned about the pearl, to the nearest unit. "Begin" ends a fit.
- Proved: a fit comes only from the check that's under way, for that eye and that map. Its places go
  all the way round, and keep the rules for a new edge point. No place outlasts a pause, an ending or
  a change of size, and "Try again" does nothing until it's offered.
- Proved: a scale and a turn are accepted exactly when every corner is in the sea, and every place is
  judged near the outline: within 20 units if it's inside, or 50 if it's outside. This is checked on
  every call, since a search only proposes them.
- Only tested: judging whether a place is inside the outline, and whether it's near. One part of that
  is proved: the distance from a place to a single side is never taken for less than it is.
- Only tested: that the search finds the seat, to within 2 percentage points and 1.5°. So are the 75
  seconds and the six minutes under Limits, and that no prop then shows. The tests' maps come from
  dives with no slips, and from dives with late sweeps and spokes given up.
- Only tested: that the page ends a check when it's disturbed, draws the outline in use, and says the
  right things.

**Going Home from the tricks and straight back leaves every prop where it was.**
- Proved: a fit that's put away when you leave the tricks is handed back unchanged, and never with a
  check running. Leaving with no fit, or dropping one, leaves that eye with none. None of this changes
  the other eye's fit.
- Proved: a fit is only handed back for the very map that it was made for. So if another tab has
  replaced the map meanwhile, the props do move, to the new map.
- Only tested: that the page puts the fit away on each way out, that the tricks hold on to it once
  they're open, even through a resize, and that the clownfish and the light are drawn where they were.
  Also that a reload or "Forget" ends a fit, and what the cards show.

**Neither a seat check, nor keeping or dropping a fit, changes what's saved.**
- Checked by the compiler: only the dive's screen can call the function that saves a map, and only a
  card the one that forgets it. The functions that keep and drop a fit can't reach the browser's storage.
- Only tested: that the saved text is the same after a check, after "Home" and after "Drop the fit".

**Every prop lies inside the outline in use, with a margin.** A prop's footprint is a shape that
holds all of it.
- Proved: each corner of a staged prop's footprint is on the inner side of every side of the outline
  that its trick was given, by at least 20 units. This is checked on every call: a search proposes a
  pose, and a prop that fails is left out. If that leaves a trick with none, the page says so.
- Proved: the kelp's cut, and the room that each missing minnow took up, keep the same margin. That's
  checked on every call too, and a hole that fails isn't made.
- Proved: in a shape whose corners keep the margin, no spot on a side or within comes nearer
  than 20 units to a side of the outline, or to anywhere beyond one.
- Only tested: that the search finds a snug pose, that the holes do get made, and that the drawing
  follows the shapes. Props are clipped to their footprints. For each trick, page tests read pixels
  all round the margin of a diamond, a slanted outline and two lopsided ones. They look 17 units in
  and 8 apart, so they could miss a stray of a few units.
- This is about a fish while it rests, since it's meant to be seen as it swims in and out. The kelp
  has no blades near its cut, which doesn't count as a hole.

**A card shows the whole of its outline.**
- Proved: the picture's frame holds every point's dot, however lopsided the outline is.
- Only tested: that the card draws that frame, clear of its words, on a phone and on a laptop, and
  that its scale and its count of moons don't depend on how the sweeps went.

**However the sweeps went, a player who then holds still and reports truly can finish,** at any
steady pace from 0.2 to 1 second a press.
- Proved: the spokes get at most 28 tries in all before the dive is over or the patch is lost. A pass
  that's interrupted, or whose arrow is missed, uses up no try. The patch is never lost once the
  points make a map, and carrying on from a pause keeps all that was measured unless the patch is
  lost. A dive that has run out of spokes has points all the way round.
- Proved: the pauses that tell you to lean only come while no point is kept. No claim covers the
  shrimp's words. A pause that you make yourself says to lean only if your head has moved.
- Only tested: that a lost patch is searched for again, and that the dive finishes with every point
  within 8 units of the true edge. The tests draw oval patches, reaction times, and late or stray
  presses in the sweeps.
- Only tested: all that's said above of a slow hand, and that a steady player finishes within ten
  minutes.

**In an upright or square window of at least 360 by 550, every control can be seen and clicked.**
- Only tested: in a dive, a seat check and the tricks, each control and each piece of text is wholly
  in the window, and clear of the others, the pearl and the light. That's for up to 36 sizes, with and
  without a touch screen, in the tests' fonts. The hint to turn the screen is left out where there's
  no room.

## Limits

**It hasn't met a real eye.** Its speeds and tolerances are estimates. Stet's pages are experimental,
and this one has only been run in Chromium. The count of full moons assumes that the middle of your
outline is the usual 15° from your gaze.

**It can't see your head or your eye.**
- Your seat isn't checked after a dive's pause. You only lean until the lure is gone, which allows
  about 15% of your distance either way, while the margin allows 3%. Points from before and after a
  pause are joined, so a head that has moved spoils the map.
- The tricks only know your seat if you choose "Find my seat", and can't tell if you move after it.
- Pressing to a steady beat, without looking, can keep points. A blind guess at the arrow is right
  one time in four.

**Late presses can spoil a map.**
- The lure allows for up to one second a press, at which a dive takes about five minutes. At 1.2
  seconds you may never finish.
- A press that's late by a second or so can still agree with its other pass. That puts its point up
  to 20 units from that pass, which can use up the whole margin.
- Two late presses on one spoke can agree on a false point, which was 61 units off in one case. After
  that, or with a very uneven hand, a prop can show despite a fit.

**The patch needs room.**
- Each sweep has to be able to cross it from side to side, with time left for the press. If one
  can't, the dive pauses and asks you to lean in or out.
- A *usual* patch, as the tests draw them, is 450 to 950 units out, and at least 28% of that across.
  With a smaller one, a slow player can take over ten minutes.
- If the patch reaches past the shore, a check usually ends with "The light never came back", even if
  the outline would just have stayed in the sea. A fitted outline can be a few units off, so a patch
  within 8 units of the shore may be refused with "That runs out of the sea".

**A fit isn't promised for every map.** If you hold still and report truly, at any steady pace from
0.2 to 1 second, you should have a fit in which no prop shows within six minutes.
- That's for a usual patch, from 85% to 120% of the map's scale and turned up to 5° either way, where
  the patch and the fitted outline stay in the sea.
- The map's dive has to have ended by itself, with its points within 8 units of the true edge. One
  that was finished early is checked in the same way, but nothing is promised for it.
- At 0.35 seconds a press, a check with no slips takes 75 seconds at most. That's only promised after
  a dive with no slips.
- A very lopsided map can still get no fit, and then needs a remap. It mostly takes spokes that began
  near the patch's edge, and then two neighbors given up. In simulations, that happened to one map in
  a thousand at worst, and about as many got a fit that was a little off, though no prop showed.

**Two tabs can get in each other's way.**
- "Forget" erases whichever map is saved when it's answered, and "Keep the old map" doesn't bring
  back one that the other tab forgot.
- Open tricks keep their map and its fit until "Home", whatever the other tab does.
- If a tab's save has failed, and another tab then saves, the first can't save until it's reloaded.

**In a small wide window,** the warning of a failed save may cover the last of the tricks' tabs until
it's dismissed.

## The code

The logic is in site/src/rules, which has no vars or views. site/src/art draws on the canvas, and the
files beside those two folders are the screens. The code has a few words of its own:

| Word | Meaning |
|-|-|
| chart, logbook | A chart is one eye's map, and the logbook holds the two that are saved. |
| survey, tracing | A survey is all that a dive has measured, and a tracing is its part on the spokes. |
| probe | A probe is the lure's path and speed in one pass. |
| quiz | A quiz is the arrow and its answer. SPEC.md and the saved text call that a check. |
| center, middle | The center is where the spokes start, and needn't be the middle of the patch. |
| hub | A hub is the center that a seat check chooses. |

To follow a dive, read dive.stet, survey.stet and tracing.stet in rules/. Beside them, plan.stet makes
every choice between a dive and a seat check. The screens of those two share pass_screen.stet. In
site/style.css, the wide layout and the upright one each have a section. The pretend player is in
rules/pretend.tests, and the page tests' helpers are in player.tests.

The page uses Stet's look, icons, dialog, tabs, shortcuts and toasts. The only toast says that a save
failed. The shrimp says all the rest, since a notice in a corner would pull the eye off the pearl.
