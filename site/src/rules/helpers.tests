import codec
import json
import ./blueprint
import ./design { Change, Design, blank }
import ./field { Point }
import ./gesture { Gesture, Tool }
import ./made { Made }
import ./scene { Hoop }
import ./tale { Beat, Sketch, Tale }
import ./tales { tales }
import ./track { Track }

// Its ramp ends at (120, 476), and its platform runs from (120, 80) to (280, 80).
pub const wedding = tales[0]
pub const bare = wedding.bare_track()

// The track after a tool is pressed at the first place, moved through the rest and let go.
pub fn dragged(
  track: Track,
  path: [(F64, F64)],
  tool: Tool = :draw,
  tale: Tale = wedding,
) -> Track {
  points = path.map(((x, height)) => Point { x, height })
  var gesture = Gesture(tool, track, tale.bare_track(), points[0], 24.0)
  for point in points[1..] { gesture.move_to(point) }

  gesture.outcome()
}

pub fn sketches_of(tale: Tale) -> List<Sketch> {
  some(:sketches(sketches)) = tale.hint else panic("it isn't one of the eight")
  sketches
}

pub fn place_of(point: Point) -> (F64, F64) { (point.x, point.height) }

// Tale 1's way out has 25 rails, and ends by climbing through (1000, 320), (1040, 360) and (1080,
// 440). Its way back forks off that hill, and wins with 19 more.
pub const wedding_way_out: List<(F64, F64)> = [
  (120.0, 476.0), (320.0, 380.0), (640.0, 295.0), (840.0, 190.0), (920.0, 240.0), (1040.0, 360.0),
  (1120.0, 520.0),
]

pub const wedding_way_back: List<(F64, F64)> = [
  (1040.0, 360.0), (840.0, 320.0), (640.0, 295.0), (440.0, 155.0), (280.0, 80.0),
]

// The tale that the workshop's examples use.
pub const shy_ghost = Design {
  ..blank,
  title: "The Shy Ghost",
  hoops: [
    Hoop { scene: :frog, x: 360, height: 320 },
    Hoop { scene: :ghost, x: 720, height: 330 },
    Hoop { scene: :feast, x: 480, height: 150 },
    Hoop { scene: :wolf, x: 1000, height: 200 },
  ],
  order: [
    Beat { scene: :frog, words: "" },
    Beat { scene: :ghost, words: "Boo!" },
    Beat { scene: :ghost, words: `<b>Sorry</b> & "bye" #1.` },
    Beat { scene: :feast, words: "Crème for all 🍰" },
  ],
}

pub fn wolf_at(x: Int, height: Int) -> Change { :hang(Hoop { scene: :wolf, x, height }) }

// With the way back, this lays 28 rails, or 30 with the top of the hill.
pub const ghost_way_out: List<(F64, F64)> = [
  (120.0, 476.0), (360.0, 320.0), (560.0, 240.0), (640.0, 270.0), (720.0, 330.0), (800.0, 420.0),
  (880.0, 540.0),
]

pub const ghost_hilltop = (960.0, 570.0)
pub const ghost_way_back: List<(F64, F64)> = [(640.0, 270.0), (480.0, 150.0), (280.0, 80.0)]

// The blueprint of these lines, as the pen draws them in The Shy Ghost.
pub fn blueprint_of(lines: List<List<(F64, F64)>>) -> Text {
  tale = shy_ghost.ground()
  var track = tale.bare_track()
  for line in lines { track = dragged(track, line, tale: tale) }

  blueprint.encode(tale, track)
}

pub const long_win = blueprint_of([ghost_way_out + [ghost_hilltop], ghost_way_back])
pub const short_win = blueprint_of([ghost_way_out, ghost_way_back])

pub fn ready_ghost() -> Made { Made(shy_ghost, win: short_win) }

pub fn ghost_with_gold(gold: Int?) -> Made { ready_ghost().after(:set_gold(gold)) }

// A link's letters, whatever rules they break.
pub fn forged(design: Design, win: Str, ride: Text? = none) -> Text {
  rest = ride.map(code => `,"ride":` + json.quote(code)) else ""
  codec.base64_url("\{\"design\":{json.encode(design)},\"win\":{json.quote(win)}{rest}}")
}

// The Shy Ghost with the 28, in a link from the first version that had them.
pub const first_link =
  "eyJkZXNpZ24iOnsidGl0bGUiOiJUaGUgU2h5IEdob3N0IiwiaG9vcHMiOlt7InNjZW5lIjoiZnJvZyIsIngiOjM2MC"
    + "wiaGVpZ2h0IjozMjB9LHsic2NlbmUiOiJnaG9zdCIsIngiOjcyMCwiaGVpZ2h0IjozMzB9LHsic2NlbmUiOiJmZWFz"
    + "dCIsIngiOjQ4MCwiaGVpZ2h0IjoxNTB9LHsic2NlbmUiOiJ3b2xmIiwieCI6MTAwMCwiaGVpZ2h0IjoyMDB9XSwib3"
    + "JkZXIiOlt7InNjZW5lIjoiZnJvZyIsIndvcmRzIjoiIn0seyJzY2VuZSI6Imdob3N0Iiwid29yZHMiOiJCb28hIn0s"
    + "eyJzY2VuZSI6Imdob3N0Iiwid29yZHMiOiI8Yj5Tb3JyeTwvYj4gJiBcImJ5ZVwiICMxLiJ9LHsic2NlbmUiOiJmZW"
    + "FzdCIsIndvcmRzIjoiQ3LDqG1lIGZvciBhbGwg8J-NsCJ9XSwic3RhcnQiOjUwMCwic3RhdGlvbiI6eyJjb2x1bW4i"
    + "OjMsImhlaWdodCI6ODAsImJyYWtlcyI6MjQwMH19LCJ3aW4iOiIwOG5pdGswYjM0d3cwZGlyMDgwZnlkM2swaWR6Nn"
    + "cwa3RsYTgwbjk3ZW8wcHBwNHcwczY2djQwdW1vbGMweDM2YmswempvNTgxMjJ2eTAxNG0zc2cxNzZuMWsxOXI2Y2Mx"
    + "Y2QxMXMxZXl2c3cxaG0xeW8xMjFramMwemgxYTgwd3dpMTQwdWJ5czAwcnN1M2MwcDlwZ2cwbXFrdGswazdnNm8waG"
    + "9ianMifQ"
