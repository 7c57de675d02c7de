# There and Back Coaster

This is a puzzle game for the browser, in which you draw a coaster that tells a story. A tale's
scenes hang at fixed places, and the car has to pass through them in order and then stop in the
station. It has no motor, so to see a scene twice it has to stall on a hill, roll backward and leave
by another branch. A ticket prints what the passengers really saw, however muddled. There are eight
tales, and you can make your own and send them to a friend.

## Win your first ride

The game is written in Stet, and needs Node 22.15 or later. Run this in the project's folder:

    stet run --watch

1. Open http://127.0.0.1:8080. Tale 1 asks for Castle, Dragon, Wedding, Dragon and Home, and shows a
   hint of two dashed lines.
2. Drag along line 1, from the ramp through Castle, Dragon and Wedding to the top of the hill.
3. Drag along line 2, from its dot on that hill through Dragon and Home to the station. An arrow
   appears where the two lines part.
4. Press **Ride!** The car stalls on the hill, rolls back and follows the arrow.

The ticket prints this story:

    Castle            Once upon a time, a knight set out from her castle.
    Dragon            A dragon barred the road, so she promised it some cake.
    Wedding           She reached her own wedding with minutes to spare.
    Dragon, backward  The dragon got the whole top tier, and wept with joy.
    Home, backward    And they all three went home for tea.
                      The End.

Below that it says "A tale well told!" and "You used 44 rails. Do it in 39 for a gold star." You can
also [watch this ride](http://127.0.0.1:8080/#wedding.08nisg0b299k0dhiqg0fxnu80ieokw0kwkxw0nex4c0pxp340sg17w0uxhps0xe2ks0ztrtg12919k14ok60173an419ik3k1bycjs1ef0mw1gwkcw1jezq41lyk881ojjbw1r5e441ttfxc1whxk00hobjc0k73js0mqr680pal400ru8qk0ue5v80wyp4o0zjhv412413k14o1co177imk19qk381c9c281erujc1h9x6w1jrgvg1m8r341oqdzc1r960k)
without drawing it.

## What is proved, and what is only tested

Stet's prover has shown that these things hold for every tale and every track:

- The car never climbs above its starting height, it loses energy at every step, and every ride ends.
- The story lists the scenes in the order that the car entered them. A ride wins exactly when that
  list matches the tale and the car stops in the station.
- No tool changes the ramp or the platform, or makes a track that's too large to save.
- A tale that's shared, or opened from a link, is won with a gold star by its own hint. That's
  checked by riding the hint every time.

The rest is mostly only tested. That includes the shape of a jump, which lines join, Undo, saving,
and all that the page shows. Nobody has listened to the sound. Stet's pages are experimental, and
this one has been tried only in Chromium. [The checks in full](#the-checks-in-full) has the exact
lists, and these commands run them:

    stet prove    # proves the claims
    stet test     # runs the tests, which need Chromium

If the game does something odd, look under [Limits and surprises](#limits-and-surprises).

## Words

- A **unit** is the picture's measure. The picture is 1200 units across, and heights are counted up
  from the ground. An upright **column** stands every 40 units.
- A **rail** is one piece of track, from a column to the next. Each end of it is a **joint**, where
  other rails can meet it. A **line** is the rails that one stroke of the pen lays.
- A **loose end** is a joint from which no rail goes on. A **fork** is a joint from which several
  rails go on to the same side, and each of them is a **branch**.
- The **ramp** is the rail that the car starts on, and the **platform** is the station's four level
  rails. A **hoop** is the ring in which a scene hangs.
- The **tally**, by the buttons, counts your rails. The **gold figure** is the most rails that earn a
  gold star. A tale's **mark** is its tick for a win, or its gold star.

## The rules of play

How the car moves, and when a ride wins, are under [Proved of every ride](#proved-of-every-ride).

### Building and riding

- **Draw** lays track, **Bend** pulls it up or down, and **Erase** rubs it out. **Hint** shows a
  track that wins. The car can jump gaps, which saves rails.
- Drawing off a line makes a fork. The car runs straight through it one way, and follows the arrow
  the other way, so a way back has to leave its hill below where the car stalls.
- A tap on an arrow switches it. With Draw or Bend, a touch that begins on an arrow is a tap while it
  stays within 10 screen pixels. Arrows that would cover each other move back along their branches.
- If the car ends up outside the picture, a sign at that edge points after it until the ride is
  cleared.
- The ? button lists the keys. R, Ride!, a change of tool or tale, a press on the picture or opening
  a link first finishes what the keyboard's pen is doing, as Enter would. Escape, Undo, Redo and
  Clear drop it.

### What joins

- An end joins the platform if Draw, Bend or Erase leaves it within 12 units of it, even if another
  line is nearer. It joins at the nearest or the next joint.
- Elsewhere, a line that's drawn to within 12 units of another joins it, at an end of the nearest
  rail. A loose end that Bend moves to within 12 units of one that faces it, the ramp's foot included,
  joins it at the end that stayed still, in the same step of Undo. A wider gap stays a gap, and a gold
  ring marks each loose end between rides.
- Lines that only cross don't join. A line that crosses the platform passes by if it ends over 24
  units clear, unless it meets one of the platform's loose ends. From 13 to 24 units, it joins only if
  its last joint is within 12.
- A line that's drawn along the platform joins where it arrives, and lays no rails along it. A line
  can't turn off the ramp or the platform between their ends, to join another.
- A join's fork points along the new line. But one at the ramp's foot or on the platform leaves the
  car's way as it was, until its arrow is tapped.
- No rail can be laid onto the top of the ramp. A line that passes near it isn't joined, and one from
  behind the car just goes on down the ramp.

### Saving and sharing a ride

- Tracks and stars are saved in the browser. A star that was earned stays, even if its track now loses.
- A tab takes up what another saves of the open tale or its track, and its Undo starts again from
  there. If the tale was deleted, it goes to tale 1.
- **Share this ride** copies a link that holds the track. Watching one earns nothing, and your own
  track stays saved behind it. The page says so until Undo or **Clear** puts the shared ride away.
- Any other change to a shared ride makes it yours, so it can earn a star. That replaces your track,
  as Clear does when your own is on show. Only Undo brings it back, and a change of tale or a reload
  forgets it.
- A link to the very track that you have plays its ride, and says that it's your own. Nothing is kept
  behind it, so Clear clears it.

## Tales of your own

**More tales** opens the shelf, where **New tale** starts one and **Remix** copies the open one.
**Arrange** and **Build** switch between the tale and its track, and so does the A key. R and the
tools' keys go back to building. A tale's **order** is the scenes that it asks for, and each has a
line of text to print.

### Arranging

- Choose a scene, and tap the picture to hang it. Drag a hoop, the ramp or the platform to move it,
  or type its place. On the picture, the arrow keys carry the chosen piece, and Enter sets it down.
- A hoop's centre stays within 40 to 1160 across and 40 to 580 high. The platform moves by whole
  columns, and has the usual brakes or tale 7's. Other places snap to 5 units.
- A title has up to 40 characters. The order has up to 8 hung scenes, each with a line of up to 100.
  A character is a Unicode code point, so 🍰 is one and a flag is two.
- A blank title shows as "Untitled", and a blank line prints the scene's stock forward line.
- What an empty field shows is only a suggestion, in pale italics inside a dashed edge.
- Hoops that aren't in the order are decoys. Removing a hoop removes it from the order.
- A change is refused, with the reason, if two hoops would touch, a hoop would cover the top of the
  ramp, or the platform wouldn't be over 12 units below the ramp's foot. So is text that's too long.
- The tale and its track share one Undo. A move is one step, and so is a spell of typing in one field.
- In any field, Ctrl+Z takes back the latest step and Ctrl+Shift+Z redoes one, as the buttons do, and
  holding them doesn't repeat. If Gold, Across or Height has typing that isn't set yet, Ctrl+Z there
  drops just that, and Ctrl+Shift+Z does nothing. A Mac has ⌘ for Ctrl. The browser's own Undo and
  Redo, from its menus or Ctrl+Y, do nothing in the fields.
- Your rails stay where they are when the tale changes. One that the ramp or the platform lies exactly
  on isn't counted, and comes back when that moves on, unless you've changed the track meanwhile.
- Changing a tale puts away a shared ride that's on show.
- A remix keeps the title, and leaves behind the track, the hint, the gold figure and the tip.

### The gold figure

- **Gold**, in Arrange, takes a whole number of rails from 0 to 245, in plain digits. While it's empty,
  as it is in a new tale or a remix, the figure is the hint's rails.
- Enter or leaving the field sets it, as one step of Undo, and so does sharing. Escape drops what
  you were typing. Other text is refused with the reason, and the field goes back to what it had.
- A typed figure stays through new wins, changes to the tale and a reload. It never changes how a
  track rides, or whether it wins.
- Where the figure isn't the hint's rails, the tally and your own verdicts give both.
- Both kinds of link carry it. A friend earns gold with that many rails or fewer, and passes it on.

### Sending

- Your shortest win on a track of your own is kept as the Hint, arrows included. A tie keeps the
  earlier. After a change to the tale, it's kept only if it still wins.
- Undo and Redo bring back the win that the tale had then, unless the win that's kept now is shorter
  and wins there too.
- A tale with a kept win that earns its gold, and at least 2 scenes in order, is **ready**. Any other
  is a **draft**, which says what it lacks. Neither a draft nor a ride in one can be shared. So a gold
  figure below the hint's rails stays, but the tale is a draft until you win in that many rails, raise
  the figure or empty the field.
- **Share this tale** copies a link that holds all of it. **Share this ride** brings the tale along.
- A link is refused, and changes nothing, if it's cut short, breaks a rule, or its hint doesn't win
  with gold.
- A received tale can be played for a mark, shared on or remixed. Nothing changes it, not even a win
  that's shorter than its hint.

### The shelf

- It lists your own tales and then those received, each in order of title, and holds 50 in all. When
  it's full, a new tale, a remix and a link to another tale are refused.
- A link to exactly a tale that's there, with the same hint and gold figure, just opens it, even if
  it's your own. Whether the figure was typed doesn't count.
- Deleting a tale asks first, and takes its track and its mark too.

## Limits and surprises

### In building and riding

- A track can have 250 rails, counting the ramp and the platform. The tally then says that there are
  no more, in place of the gold figure.
- A line may not join if it ends on itself, if it doubles back just before it ends on the ramp, or if
  there are no more rails.
- Bend doesn't join an end to the middle of a line, and Erase joins no two lines. So those can leave a
  gap that's too narrow to see.
- Joins are made as a track is edited, and a saved or shared track opens just as it was. So an old
  one keeps any narrow gap, rail on the ramp's top, or end that lies loose on the platform. Drawing
  over that end joins it.
- In a crowd of forks, arrows may still overlap.
- A car that creeps off a loose end can drop through a rail that it hasn't the energy to get onto. To
  see that, put `#wedding.08nit40b2shc0do7io` after the page's address.
- The picture can't be zoomed, so on a phone it's best played sideways. The controls and the ticket
  are then beside the picture, and a verdict goes at the top of the ticket, with the story to scroll
  below it.

### In links, tabs and double clicks

- A link to a ride in one of the eight that's cut off between two rails opens as a shorter track,
  with no warning.
- A double click on Clear is two clicks. On a shared ride, the first puts it away and the second clears
  your own track, which only Undo brings back.
- A double click on a tale in the shelf also presses the picture behind it. With Erase chosen, that
  can take out a rail, which Undo brings back.
- If two tabs change one tale within a few milliseconds, the later change stands.
- A tab that's still on a version from before the Gold field drops a typed figure, with no warning,
  when it changes the tale or opens its link. Reload such a tab first.

### In tales of your own

- Moving the platform or the ramp, even by 5 units, parts it from your line, and the car may drop
  through. Draw over the line's end to join the platform again, or bend it onto the ramp's foot.
- Moving the ramp can put its top on a joint of yours, and then the car may not start. Erase that rail,
  or move the ramp.
- Undo forgets your shorter win if it goes back through a version of the tale in which that loses. The
  hint then gets longer, as does an empty Gold's figure. Redo brings it back, or you can ride it again.
- You can't dare a friend to beat your own best, since a gold figure below it leaves the tale a draft.
- The shelf's order knows only the letters A to Z, so Écureuil comes after Zebra.

## The checks in full

### Proved of every ride

These hold for every tale, made ones too, and every track that can be drawn, saved or put in a link.
The claims are on `Ride.new` and `Car.next`, and in `scene.stet` and `story.stet`, all in
`site/src/rules`.

- Reading a link's track never panics, and nor does working out its ride, its story or its advice.
- The car starts at rest on the ramp, and never climbs above its starting height.
- Its energy falls at every step, on the rails or in the air, and every ride comes to an end.
- It loses energy only to the wheels, the air, the platform's brakes and landings. What a landing
  takes is only tested.
- It turns only when it hasn't the energy to go on, and stops only on the ground or when it can't go
  either way. This rule and the last allow the air to take up to 1.42 times what it should.
- Nothing bounces. When the car turns, it keeps none of its speed, and goes downhill.
- A rolling car is on a rail of this track, at the height of that rail's curve, which meets both of
  its joints. It changes rails only at a joint, and leaves them only at a loose end.
- A flying car doesn't drop through a rail, unless it meets one that it hasn't the energy to get onto.
- Every fork has an arrow, on its newest branch that hasn't been switched away from, or on the newest
  if they all have. A car that rolls through the fork takes that branch. One that stalls right on
  the joint hasn't got through, and goes back the way it came.
- A scene is recorded when the car enters its hoop from either side, once, in the order entered, and
  at no other time. Entering a hoop again is the same pass only if the car has neither turned nor
  entered another hoop since.
- The wheels go straight from each step to the next, on rails or in the air. They have entered a
  hoop if a step ends in it or gets 1 unit inside it, and haven't if they stay outside. A shallower
  graze between two steps may or may not count.
- A ride wins exactly when those scenes match the tale and the car stops in the station. That's on
  any rail between the platform's two ends, ends included, and no more than 12 units above or below
  it. The brakes act only at the platform's own height.
- A ride ends in the hay exactly when the car is on the ground.
- The story has one line for each recorded scene, in order, and it says "backward" exactly when the
  car was going left. A line has the tale's own words if it and all before it came in turn, and is
  muddled otherwise. "The End." is for a win, and nothing else.

Four smaller rules are proved too. Calling them at the right time is only tested.

- A tale's record is the fewest rails of any win in it, and a win changes no other tale's record.
- Switching a fork moves its arrow to the next older branch, or from the oldest to the newest, and
  turns no other fork.
- Showing a shared track leaves the player's own as it was. It counts as the player's own exactly when
  it has the same rails, laid in the same order, with the same branches switched off.
- The word "stalled" is placed at least 38 units from either side of the picture. That it fits in
  that room is only tested.

### Proved of Draw, Bend and Erase

The claims are on `Gesture.outcome`, and on `close_gap` in `bend.stet`. They don't cover moving the
ramp or the platform in Arrange, which can make a fork where it meets your rails. It's only tested
that a tool never panics or hangs.

- No tool changes the ramp or the platform, and the platform stays level.
- A track has at most 250 rails, with none twice, and fits in a save. That goes for a track from a
  save or a link too.
- No tool turns the car off the ramp or the platform where it used to roll along them, unless you tap
  an arrow.
- When Bend or Erase joins a line to the platform, the join turns no fork. Draw turns no fork that
  leads off the platform, unless you draw from or join either end of its branch. Both rules leave out
  a branch with an end within 12 units of the platform, since that may be joined too.
- When Bend joins two loose ends, the join turns no fork. That leaves out the branch whose end moves.

### Proved of made tales

The claims are in `design.stet`, `made.stet`, `shelf.stet` and `parcel.stet`, and one is in `app.stet`.
These parts of the rules below are only tested:

- The page hands them the right tale, and saves and shows what they give back, through Undo and a
  reload too.
- Every winning track is recognized as a win, is kept just as it was ridden, and has its rails counted
  rightly.

The rest is proved:

- Every tale, from a change, a save or a link, keeps the rules under Arranging on places, touching,
  brakes, lengths and the order. Any typed gold figure is from 0 to 245. A change is refused only if
  it breaks one of those rules. Which reason it gives, and reading Gold's text, are only tested.
- A tale is ridden with its own hoops, ramp, platform and order, and a blank line gets the stock one.
  What's proved of Draw, Bend and Erase holds in it too.
- Removing a hoop takes just that scene out of the order. Setting the gold figure changes nothing
  else, and keeps the hint. What the other changes do is only tested.
- The gold figure is the typed one, or else the hint's rails. No win, and no other change to the tale,
  alters a typed figure. Every track's ride, and whether it wins, is the same whatever the figure.
- A win is kept exactly when it's shorter than the kept one, or the first. After a change, it stays
  exactly when it still wins.
- A tale can be shared exactly when it's ready. Every tale that's shared, or opened from a link, is
  won with gold by its own hint. That's checked by riding the hint at every change and for every link.
- Reading a link never panics. A tale's link gives that very tale, gold figure and all, and a ride's
  link never gives any other tale. It's only tested that a ride's link opens with its ride, and that
  a link that's cut short is refused.
- Adding or receiving a tale leaves every other on the shelf as it was, and is refused exactly when it
  would be a 51st. A link to a tale that's already there adds nothing. Whichever tale a link opens
  has the sender's gold figure, but the rest of telling that two tales are the same is only tested.
- Changing a tale changes no other, and a received tale can't be changed.
- The page deletes a tale only after a yes to its question.

### Checked as it's built or run

- No two hoops of a tale touch or have the same scene, and its hoops, ramp and platform are in the
  field. A tale's type refuses any other, and the proofs rely on that.
- Each press checks that its track begins with the open tale's ramp and platform and could be saved,
  and that the platform is clear below the ramp. The proofs about the tools start from there.

### Only tested

- A flight is a parabola, and which rail it lands on. A landing keeps the speed that's along the rail.
- The shape of a rail between its joints. The car and the picture use the same function for it.
- A hoop is the circle that's drawn. It's the car's wheels that have to enter it.
- Each of the eight can be won, by an unsteady hand too, and its gold star can be earned.
- Which lines join each other or the platform, and which ends Bend joins. No tool joins a line to the
  top of the ramp, so none stops the car from starting.
- What drawing, bending and erasing do to the player's own rails, which touches are taps, which arrow a
  tap means, undo and the keys. Only the mouse, finger or keyboard that began a line steers it.
- Where along its branch an arrow sits, so that it's seen and can be tapped. A car at rest on a rail
  sits along it.
- A save or a link opens as the same track, and the page keeps each track with its own tale. Neither
  a shared ride that's left unchanged or put away, nor a tab that was left open, is saved over the
  player's track. The page says that this track is kept only while a shared ride is in front of it.
- What the advice says, what the ticket, the tally and the canvas show, and that every tale fits a
  phone at 844 by 390.
- Which piece a press means, where it snaps to, and Undo in the workshop and its fields. Rails stay
  where they are as the tale changes.
- When the Gold field sets its figure, that a remix leaves it behind, and which mark a win earns.
- The shelf survives a reload, tabs keep each other's tales, and a link loses no track or star.
  Tales and links from before the Gold field open as they did.
- Tracks that the first version saved still open, and the car takes the same path on them.

The sound is neither. Tests run its code, but nobody has listened to it. How an empty field looks has
only been checked in pictures.

## The code

In `site/src`, `rules/` has the plain functions, with no vars or views, and `paint/` draws on the
canvas. `game`, `editor`, `workshop`, `library` and `show` hold the state, along with `hand`, which
knows who is holding the picture, and `typing`, which knows what Undo does in each field. The other
files are the views and their input.

In `rules/`, Draw is in `stroke` and `line_end`, beside `bend` and `erase`. `losses` and `proofs/` are
only for the proofs. Tests are filed by subject, and each folder's `helpers.tests` has what they share.

The page uses Stet's look, icons, tabs, dialog, toasts, tooltips, shortcuts, extra/undo and
extra/sortable. The shelf is a plain list, since extra/data_table's columns, search and pages would
crowd a phone, and it has just titles and marks. The page also leaves out extra/zoomable, which pans
by a drag and by the arrow keys, since here both of those draw track.
