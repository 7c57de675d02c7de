# Reviews

## 2027-01-08, at 990ed79

I drove the built page in Chromium with a real mouse, keys, clipboard and storage. I tried odd text in
Gold and the title, both kinds of link, two tabs, full storage, a phone, and 245 rails on a full
shelf. I also took 2,500 random steps of building, arranging, Undo and sharing. Their 511 rides all
matched a separate model of the car, and their 124 links all gave a friend the figure on show. Nothing
panicked or was slow, and no proved rule failed.

### Bugs, worst first

A place is (across, height). "The Shy Ghost", "the 28" and "the 30" are as in the Gold field's ticket
(TICKET.md at e66c361).

1. **My own link says that my track is kept, and then Clear wipes it.**
   - Input: in tale 1, draw (120, 476), (320, 380), (640, 295). Ride, and press Share this ride. Open
     the link in a new tab of the same browser, to check it. Press Clear, and reload.
   - Right: README says that a link to the very track that I have "is just your own", so the page
     shouldn't call it a shared ride. On one that it does call shared, Clear only puts it away.
   - Seen: "This is a shared ride. Your own track is kept unless you change this one." Clear then
     deletes my 13 rails in both tabs. The first tab's Undo is disabled, and after the reload they're
     gone for good.

2. **Ctrl+Z in the Title field drops a gold figure that was already set.**
   - Input: with The Shy Ghost ready at 28, type 35 in Gold and press Enter. Drag Wolf to (1000, 300).
     Click in Title, and press Ctrl+Z once. Press Share this tale.
   - Right: the move is undone, or nothing is. Gold stays at 35, since a typed figure stays "until I
     change it or empty the field", and setting it wasn't the latest step.
   - Seen: Wolf stays moved, and the focus jumps to Gold, which is emptied. The tally still says "Gold
     star: 35 or fewer" as Share is pressed, but the link has no typed figure, so it's gold at 28. The
     saved tale changes to 28 too. If I'd set 30 and then 45, the link has 30.

3. **Undo forgets a shorter win, so the hint and the gold figure get worse.**
   - Input: in The Shy Ghost, win with the 30. Clear, and draw the 28. Move Wolf to (560, 240), and
     back to (1000, 200). Win with the 28. Press Undo twice, which puts Wolf at (1000, 200) again.
   - Right: the hint is the 28, with gold at 28. Undo brings back the earlier win "unless a shorter
     one since wins there too", and the 28 was won in this very tale.
   - Seen: it's ready with the 30 as its hint and gold at 30, with no warning, and stays so after a
     reload. Before a reload, two Redos bring the 28 back.

4. **Moving the ramp can join a line to its top, and then the car never starts.**
   - Input: in The Shy Ghost with the 28 laid, draw from (0, 550) to (80, 550). It still wins. Raise
     the ramp from 500 to 550, and ride.
   - Right: the car rolls, as the hint's does from that height. README says "No line joins the top of
     the ramp, so the car starts", and excepts only old saves.
   - Seen: the move is taken without a word, and the car doesn't move. The advice is "Scene 1, Frog,
     never came. The car stopped outside the station."

5. **A link to my very track is treated as someone else's, by the order in which I tapped its arrows.**
   - Input: in tale 1, draw these four lines. Tap the arrow at (440, 389), and then the one at
     (240, 459). Ride, press Share this ride, and open the link in the same tab, without a reload.
     - (120, 476), (320, 380), (640, 295), (840, 190), (920, 240), (1040, 360), (1120, 520)
     - (1040, 360), (840, 320), (640, 295), (440, 155), (280, 80)
     - (200, 438), (280, 480)
     - (400, 359), (480, 420)
   - Right: "You used 48 rails", by the same rule as in bug 1. That's what it says if the two taps
     come in the other order, which makes the same link.
   - Seen: "This shared ride has 48 rails. Stars are for tracks of your own."

### For the owner to decide

- **A figure below the hint's rails can't be sent.** This is README's open question. Set 20 on the 28,
  and the tale is a draft, so a setter can't dare a friend to beat their own best.
- **At 245 rails the gold figure isn't shown.** The tally has "There are no more rails" in its place,
  so a friend who opens a ride that long doesn't see the figure until they put the ride away.

I also saw two limits that README names: a link to one of the eight that's cut between rails opens as
a shorter track, and a creeping car drops through a rail. The owner has already let both stand.

## 2027-01-08, at 215f504

The last review looked hardest at links, Gold and Undo, so I looked at the tools. I drove the built
page in Chromium with a mouse, keys and emulated touch. I ended lines on slopes and on six platforms
at the field's edges, and tried steep rails, unsteady taps and double clicks. I also tried Undo while
a row of the order is lifted, odd typed places, an input method, a remix of each of the eight, Back
and Forward, blocked storage, plain HTTP, seven window sizes, which notes the organ starts, and a tab
on the previous release. About 2,800 random keys, drags and clicks, some in two tabs, caused no panic.
I saw no proved rule fail. I didn't try another browser or a real phone.

### Bugs, worst first

These are all in tale 1. "The way out" is (120, 476), (320, 380), (640, 295), (840, 190), (920, 240),
(1040, 360), (1120, 520). "The way back" is (1040, 360), (840, 320), (640, 295), (440, 155), (280, 80).

1. **A line that ends on a hill often doesn't join it, so a right track loses.**
   - Input: draw the way out. Then draw from the station up to the hill, through (280, 80),
     (440, 155), (640, 295), (840, 320), and let go right on the rail at (1020, 340). Ride.
   - Right: a fork, and a win. The help says "A line joins where it starts or ends". The same line
     wins if it's drawn from the other end, or if it ends at (1012, 332) or (1024, 344).
   - Seen: the line pokes through the hill to a loose end at (1040, 340), and there's no fork. The
     ticket says "Scene 4 should be Dragon, not Wedding. The car stopped outside the station." Of 20
     ends spaced evenly along that hill, from 1000 to 1076 across, 7 didn't join.

2. **Bending one loose end onto another doesn't join them, and the car drops through the track.**
   - Input: draw (480, 338), (640, 295), (840, 190), (920, 240), (1040, 360), (1120, 520), and then
     the way back. Draw (120, 476), (480, 400). With Bend, pull (480, 400) down to (480, 338). Ride.
   - Right: the car rolls on to Dragon. The help says that a line joins "where it meets a loose end",
     and an end that Bend leaves on the platform does join.
   - Seen: the end is put at 337, 1 unit below the other. In the ride the track looks unbroken, but
     the car falls through it there and misses Dragon. The advice says nothing of a loose end.

3. **On a phone, a tap on an arrow is lost if the finger rolls 4 pixels.**
   - Input: at 844 by 390, draw the way out and the way back. Touch the arrow at (1000, 352), move 4
     pixels down, and lift.
   - Right: the fork switches, as in "Tap an arrow to switch it". The page's buttons take that very
     touch as a tap.
   - Seen: with Draw, nothing happens. With Bend, the fork stays as it was, and ten rails are bent
     and saved. At 390 by 844, 3 pixels are enough to lose the tap.

4. **Erase, Bend and Draw miss parts of a steep rail.**
   - Input: draw (120, 476), (480, 440), (520, 60), (640, 60). With Erase, click the drop at
     (502, 220), or swipe across it from (460, 220) to (540, 220).
   - Right: that rail is erased, since it runs through the middle of the eraser's ring.
   - Seen: nothing is erased. Of 31 swipes across it, at heights from 100 to 400, 11 missed. At
     (498, 280), which is on the rail too, Bend takes hold of nothing, and a line that's drawn from
     there makes no fork.

### For the owner to decide

- **A double click on Clear wipes my own track behind a shared ride.** Draw the way out, open
  `#wedding.08nit40b2shc0do7io`, and double-click Clear. The first click puts the ride away, and the
  second clears my 25 rails, while "Your own track is kept" is still on the screen. After a reload
  they're gone. Each click does what README says.
- **A double click on a tale in the shelf also presses the picture behind it.** With Erase chosen, in
  a window of 1600 by 950, that took a rail out of The Shy Ghost's 28.
- **Raising the platform a little drops the car through it.** In The Shy Ghost with the 28, move the
  platform from 80 to 85. The line still ends within 12 units of it, but the ticket says "The car ran
  off a loose end", and the tale is a draft. Drawing over the end mends it. README says that rails
  stay where they are, but an earlier ticket says that such a line never drops the car through.
- **A tab that's still on the release before Gold (8b0fdb5) loses a typed figure without a word.** Set
  35 in a new tab, and type a letter in the old tab's Title. Gold is then 28 in both. A friend who
  opens the link for 35 in an old tab gets the tale at 28, and it's still 28 after a reload.
- **The shelf's "order of title" puts Écureuil after Zebra.**
