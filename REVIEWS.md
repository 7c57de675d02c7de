# Reviews

## 2027-01-08, at 990ed79

I drove the built page in Chromium with a real mouse, keys, clipboard and storage. I tried odd text in
Gold and the title, both kinds of link, two tabs, full storage, a phone, and 245 rails on a full
shelf. I also took 2,500 random steps of building, arranging, Undo and sharing. Their 511 rides all
matched a separate model of the car, and their 124 links all gave a friend the figure on show. Nothing
panicked or was slow, and no proved rule failed.

### Bugs, worst first

A place is (across, height). "The Shy Ghost", "the 28" and "the 30" are as in the Gold field's ticket
(TICKET.md at e66c361).

1. **My own link says that my track is kept, and then Clear wipes it.**
   - Input: in tale 1, draw (120, 476), (320, 380), (640, 295). Ride, and press Share this ride. Open
     the link in a new tab of the same browser, to check it. Press Clear, and reload.
   - Right: README says that a link to the very track that I have "is just your own", so the page
     shouldn't call it a shared ride. On one that it does call shared, Clear only puts it away.
   - Seen: "This is a shared ride. Your own track is kept unless you change this one." Clear then
     deletes my 13 rails in both tabs. The first tab's Undo is disabled, and after the reload they're
     gone for good.

2. **Ctrl+Z in the Title field drops a gold figure that was already set.**
   - Input: with The Shy Ghost ready at 28, type 35 in Gold and press Enter. Drag Wolf to (1000, 300).
     Click in Title, and press Ctrl+Z once. Press Share this tale.
   - Right: the move is undone, or nothing is. Gold stays at 35, since a typed figure stays "until I
     change it or empty the field", and setting it wasn't the latest step.
   - Seen: Wolf stays moved, and the focus jumps to Gold, which is emptied. The tally still says "Gold
     star: 35 or fewer" as Share is pressed, but the link has no typed figure, so it's gold at 28. The
     saved tale changes to 28 too. If I'd set 30 and then 45, the link has 30.

3. **Undo forgets a shorter win, so the hint and the gold figure get worse.**
   - Input: in The Shy Ghost, win with the 30. Clear, and draw the 28. Move Wolf to (560, 240), and
     back to (1000, 200). Win with the 28. Press Undo twice, which puts Wolf at (1000, 200) again.
   - Right: the hint is the 28, with gold at 28. Undo brings back the earlier win "unless a shorter
     one since wins there too", and the 28 was won in this very tale.
   - Seen: it's ready with the 30 as its hint and gold at 30, with no warning, and stays so after a
     reload. Before a reload, two Redos bring the 28 back.

4. **Moving the ramp can join a line to its top, and then the car never starts.**
   - Input: in The Shy Ghost with the 28 laid, draw from (0, 550) to (80, 550). It still wins. Raise
     the ramp from 500 to 550, and ride.
   - Right: the car rolls, as the hint's does from that height. README says "No line joins the top of
     the ramp, so the car starts", and excepts only old saves.
   - Seen: the move is taken without a word, and the car doesn't move. The advice is "Scene 1, Frog,
     never came. The car stopped outside the station."

5. **A link to my very track is treated as someone else's, by the order in which I tapped its arrows.**
   - Input: in tale 1, draw these four lines. Tap the arrow at (440, 389), and then the one at
     (240, 459). Ride, press Share this ride, and open the link in the same tab, without a reload.
     - (120, 476), (320, 380), (640, 295), (840, 190), (920, 240), (1040, 360), (1120, 520)
     - (1040, 360), (840, 320), (640, 295), (440, 155), (280, 80)
     - (200, 438), (280, 480)
     - (400, 359), (480, 420)
   - Right: "You used 48 rails", by the same rule as in bug 1. That's what it says if the two taps
     come in the other order, which makes the same link.
   - Seen: "This shared ride has 48 rails. Stars are for tracks of your own."

### For the owner to decide

- **A figure below the hint's rails can't be sent.** This is README's open question. Set 20 on the 28,
  and the tale is a draft, so a setter can't dare a friend to beat their own best.
- **At 245 rails the gold figure isn't shown.** The tally has "There are no more rails" in its place,
  so a friend who opens a ride that long doesn't see the figure until they put the ride away.

I also saw two limits that README names: a link to one of the eight that's cut between rails opens as
a shorter track, and a creeping car drops through a rail. The owner has already let both stand.
