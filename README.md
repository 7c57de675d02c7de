# There and Back Coaster

Draw a coaster that tells a story. The scenes hang at fixed places and the car has no motor, so to
see one twice it has to stall on a hill, roll backward and leave by a fork. A ticket prints what the
passengers really saw, however muddled. There are eight tales.

It's written in Stet, whose pages are experimental. It has been tried only in Chromium.

    stet run --watch    # serves it at http://127.0.0.1:8080
    stet prove          # proves the claims
    stet test           # runs the tests, which need Node 22.15 and Chromium

## How to play

- **Draw** from the ramp, through the scenes' hoops, and up a hill that's too tall to climb.
- Draw off that hill, below where the car stalls, to make a **fork**. The car runs straight through
  it one way, and follows the arrow the other way. Tap an arrow to switch it.
- End on the station's platform, and press **Ride!** Then **Bend** or **Erase** what went wrong. **Hint** shows
  a track that wins.
- The car can jump gaps, and a win with few enough rails earns a gold star.
- If the car ends up outside the picture, a sign at that edge points after it until the ride is
  cleared.
- **Share this ride** copies a link that holds the track. The ? button lists the keys.

Tracks and stars are saved in the browser. If two tabs edit the same tale, the later edit is kept.
A track can have 250 rails, counting the ramp and the platform.

### Joining the platform

- A line that ends within 12 units of the platform joins it, at the nearest or the next joint. So
  does a loose end that Bend or Erase leaves there.
- A line that runs along the platform joins where it arrives, and lays no rails along it. One that
  crosses it and ends well clear, which is over 24 units, passes by, unless it meets one of the
  platform's loose ends. From 13 to 24 units, it joins only if its last joint is within 12.
- The fork that a join makes points along the platform, until its arrow is tapped.
- Joins are made as a track is edited, and a saved or shared track opens just as it was. If it has
  an end that lies loose on the platform, draw over that end to join it.

## The rules

These are **proved** for every tale and every track. The claims are on `Ride.new`, in
`site/src/rules/ride.stet`, and are about rides that are worked out without a panic.

- The car starts at rest, and never climbs above its starting height.
- Its energy falls at every step, on the rails or in the air, and every ride comes to an end.
- Nothing bounces. When the car turns, it keeps none of its speed, and goes downhill.
- A scene is recorded when the car enters its hoop from either side, in the order entered, and at no
  other time. Entering a hoop again is the same pass only if the car has neither turned nor entered
  another hoop since.
- A ride wins exactly when those scenes match the tale and the car stops on the platform.

It's also proved that the story has one line for each recorded scene, in order, that the way on from
a joint is a rail that leaves that joint, that joining a line to a joint of the platform keeps the
way on from that joint, and that a longer win never spoils a record.

These are **only tested**.

- The motion is believable: the car goes on while it has the energy, follows the arrows, flies in a
  parabola and is slowed by the brakes. No ride panics.
- A hoop is the circle that's drawn. It's the car's wheels that have to enter it. No two hoops of a
  tale touch or have the same scene, and the proof tells hoops apart by their scenes.
- Every tale can be won, by an unsteady hand too, and every gold star can be earned.
- A line that ends on the platform joins it, and the platform stays level.
- Drawing, bending, erasing, undo, the keys, saving and links.
- What the ticket, the tally and the canvas show, and that every tale fits a phone at 844 by 390.
- Tracks that the first version saved still open, and the car takes the same path on them.

The sound is neither. Tests run its code, but nobody has listened to it.

## The code

In `site/src`, `rules/` has the plain functions, with no vars or views, and `paint/` draws on the
canvas. `game`, `editor` and `show` hold the state, and the other files are the views and their input.

The page uses Stet's look, icons, tabs, dialog, toasts, tooltips, shortcuts and extra/undo. It leaves
out extra/zoomable, which pans by a drag and by the arrow keys, since here both of those draw track.
So on a phone, it's best played sideways. The controls and the ticket are then beside the picture,
and a verdict goes at the top of the ticket, with the story to scroll below it.
