// A track as a short run of letters and digits, to save or to put in a link. Each rail that the
// player laid is one number, whose bits hold its column, its two heights and how it's switched.
import ./field { Heading, Height }
import ./tale { Tale }
import ./track { Branch, Rail, RailColumn, Track, most_rails }

const digits_per_rail = 6

table shut_bit(heading: Heading) -> Int {
  :left  => 1
  :right => 2
}

pub fn encode(tale: Tale, track: Track) -> Text {
  var code = ""
  for rail in track.rails[tale.bare_track().rails.size..] {
    shut = Heading.all.filter(heading => track.shut.has(Branch { rail, heading })).sum(shut_bit)
    number = (rail.column << 22) | (rail.left << 12) | (rail.right << 2) | shut
    code.add(number.to_radix(36, width: digits_per_rail))
  }

  code
}

// Returns none if the code isn't a track's. One that's cut off between two rails is a shorter
// track's.
pub fn decode(tale: Tale, code: Str) -> Track? {
  claim never panics
  claim if result is some(track) { track.is_built_on(tale.bare_track()) }

  try read(tale, code, skips_covered: false)
}

// Lays a blueprint in a tale whose ramp or platform may have moved since it was drawn. A rail that
// one of those lies on is left out.
pub fn fit(tale: Tale, code: Str) -> Track? {
  claim never panics
  claim if result is some(track) { track.is_built_on(tale.bare_track()) }

  if code.size > (most_rails - tale.bare_track().rails.size) * digits_per_rail { return none }
  try read(tale, code, skips_covered: true)
}

fn read(tale: Tale, code: Str, skips_covered: Bool) -> Track? {
  claim never panics
  claim if result is some(track) { track.is_built_on(tale.bare_track()) }

  var track = tale.bare_track()
  if code.size % digits_per_rail != 0 { return none }
  for digits in code.bytes.chunks(digits_per_rail) {
    invariant track.is_built_on(tale.bare_track())

    number = try (try digits.utf8()).parse_digits(36)
    rail = Rail {
      column: try RailColumn.of(number >> 22),
      left: try Height.of((number >> 12) & 1023),
      right: try Height.of((number >> 2) & 1023),
    }

    if skips_covered and tale.is_fixed(rail) { continue }
    if track.rails.has(rail) or track.rails.size >= most_rails { return none }
    track.rails.push(rail)
    for heading in Heading.all {
      if (number & shut_bit(heading)) != 0 { track.shut.push(Branch { rail, heading }) }
    }
  }

  track
}
