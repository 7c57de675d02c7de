// A tale as its maker arranges it, and the rules that it has to keep.
import json { Json }
import ./car { Station, StationColumn, platform_rails }
import ./field { Height }
import ./platform { is_bare }
import ./scene { Hoop, Scene, hoop_radius }
import ./story
import ./tale { Beat, StartHeight, Tale }
import ./tales { tales }
import ./track { most_rails }

pub const grid = 5
pub const longest_title = 40
pub const longest_line = 100
pub const longest_order = 8

// This is every rail that a player can lay, since the ramp and the platform take up the rest.
pub const highest_gold = most_rails - 1 - platform_rails

pub const untitled = "Untitled"

pub table Brakes | label: Str               | strength: u16 | tip: Str {
  usual          | "Usual"                  | 2400          | "Take the car through the scenes in order, and no others, and stop it in the station."
  worn           | "Worn out, as in tale 7" | 680           | "This station's brakes are worn out. Wear the car out too, or it will sail straight through."
}

// It may break the rules, since it can come from a link or a change that hasn't been judged yet.
// The words in `order` are as they were typed, and may be blank. `gold` is the figure that the
// maker typed, if they've typed one.
pub data Design is Json {
  title: Text,
  hoops: List<Hoop>,
  order: List<Beat>,
  start: StartHeight,
  station: Station,
  gold: Int? = none,
}

pub const blank = Design { ..Design.of(tales[0]), title: untitled, hoops: [], order: [] }

pub fn Design.of(tale: Tale) -> Design {
  Design {
    title: tale.title,
    hoops: tale.hoops,
    order: tale.beats,
    start: tale.start,
    station: tale.station,
  }
}

pub fn Design.hoop(self, scene: Scene) -> Hoop? { try @hoops.first_where(it => it.scene == scene) }

pub fn Design.brakes(self) -> Brakes? {
  try Brakes.all.first_where(it => it.strength == @station.brakes)
}

pub fn Design.shown_title(self) -> Text {
  if @title.is_blank() { untitled } else { @title }
}

pub fn Design.without_gold(self) -> Design { Design { ..self, gold: none } }

// The order that the hoops were hung in can't be seen, so it doesn't count.
pub fn Design.is_same_as(self, other: Design) -> Bool {
  Design { ..self, hoops: other.hoops } == other
    and @hoops.all(hoop => other.hoops.has(hoop))
    and other.hoops.all(hoop => @hoops.has(hoop))
}

pub type Fault =
  | touching(Scene, Scene)
  | covers_ramp(Scene)
  | platform_too_high
  | long_title
  | long_line
  | long_order
  | not_hung
  | out_of_place
  | unknown_brakes
  | bad_gold

pub fn Fault.reason(self) -> Text {
  match self {
    :touching(one, other) => "{one.title} would touch {other.title}."
    :covers_ramp(scene) => "{scene.title} would cover the top of the ramp."
    :platform_too_high => "The platform has to be over 12 units below the ramp's foot."
    :long_title => "A title can have up to {longest_title} characters."
    :long_line => "A line can have up to {longest_line} characters."
    :long_order => "The order can have up to {longest_order} scenes."
    :not_hung => "Only a scene that's hung can be in the order."
    :out_of_place => "That place is off the fairground's grid."
    :unknown_brakes => "The brakes have to be the usual ones, or tale 7's."
    :bad_gold => "Gold has to be a whole number of rails, {highest_gold} at most."
  }
}

// The workshop's rules, in their own figures. The ramp's top is 80 across, and its foot is 24
// lower.
pub spec fn Design.keeps_rules(self) -> Bool {
  (every i, hoop in @hoops {
    (across, up) = (hoop.x - 80, hoop.height - @start)
    40 <= hoop.x <= 1160
      and 40 <= hoop.height <= 580
      and hoop.x % 5 == 0
      and hoop.height % 5 == 0
      and across * across + up * up > 40 * 40
      and (every j in 0..i { are_clear(hoop, @hoops[j]) })
  })
    and @start % 5 == 0
    and @station.height % 5 == 0
    and @start - 24 - @station.height > 12
    and (@station.brakes == 2400 or @station.brakes == 680)
    and @title.char_count() <= 40
    and @order.size <= 8
    and (if @gold is some(rails) { 0 <= rails <= 245 })
    and (every beat in @order {
      beat.words.char_count() <= 100 and (any hoop in @hoops { hoop.scene == beat.scene })
    })
}

spec fn are_clear(one: Hoop, other: Hoop) -> Bool {
  (across, up) = (one.x - other.x, one.height - other.height)
  one.scene != other.scene and across * across + up * up > 80 * 80
}

pub fn Design.fault(self) -> Fault? {
  claim never panics
  claim (result is none) == @keeps_rules()

  for i, hoop in @hoops {
    if not is_in_place(hoop) { return :out_of_place }
    if @covers_ramp(hoop) { return :covers_ramp(hoop.scene) }
    if @hoops[..i].first_where(other => not hoop.is_apart_from(other)) is some(other) {
      return :touching(hoop.scene, other.scene)
    }
  }

  if @start % grid != 0 or @station.height % grid != 0 { return :out_of_place }
  if not is_bare(@ground().bare_track()) { return :platform_too_high }
  if @brakes() is none { return :unknown_brakes }
  if @title.char_count() > longest_title { return :long_title }
  if @order.size > longest_order { return :long_order }
  if @order.any(beat => beat.words.char_count() > longest_line) { return :long_line }
  if @order.any(beat => @hoop(beat.scene) is none) { return :not_hung }
  if @gold is some(rails) and not (0 <= rails <= highest_gold) { return :bad_gold }
  none
}

fn is_in_place(hoop: Hoop) -> Bool {
  hoop_radius <= hoop.x <= field.width - hoop_radius
    and hoop_radius <= hoop.height
    and hoop.x % grid == 0
    and hoop.height % grid == 0
}

fn Design.covers_ramp(self, hoop: Hoop) -> Bool {
  top = @ground().ramp().end(:left)
  (across, up) = (hoop.x - top.column * field.column_width, hoop.height - top.height)
  across * across + up * up <= hoop_radius * hoop_radius
}

// A tale with just this ramp and platform.
pub fn Design.ground(self) -> Tale {
  Tale { title: "", beats: [], hoops: [], start: @start, station: @station }
}

// The tale that's ridden. It's a Tale like the eight, so all that's proved of a ride holds in it.
// `Made.tale` adds the gold figure and the hint, which no ride depends on.
pub fn Design.tale(self) -> Tale {
  proved require @keeps_rules()

  claim result.hoops == @hoops and result.start == @start and result.station == @station
  claim result.beats.size == @order.size
  claim every i, beat in @order {
    result.beats[i].scene == beat.scene
      and result.beats[i].words
        == (if beat.words.is_blank() { story.seen_forward(beat.scene) } else { beat.words })
  }

  // The proofs about gestures start from this.
  claim is_bare(result.bare_track())

  beats = @order.map(beat => {
    if beat.words.is_blank() {
      Beat { ..beat, words: story.seen_forward(beat.scene) }
    } else {
      beat
    }
  })

  tip = @brakes()?.tip else ""
  Tale { ..@ground(), title: @shown_title(), tip, beats, hoops: @hoops }
}

// An Int is a position in the order.
pub type Change =
  | hang(Hoop)
  | unhang(Scene)
  | move_ramp(StartHeight)
  | move_platform(StationColumn, Height)
  | fit_brakes(Brakes)
  | retitle(Text)
  | add_beat(Scene)
  | write_line(Int, Text)
  | move_beat(from: Int, to: Int)
  | drop_beat(Int)
  | set_gold(Int?)

// What the Gold field's text asks for. Returns none unless it's blank or a whole number.
pub fn gold_change(text: Str) -> Change? {
  if text.is_blank() { return :set_gold(none) }
  :set_gold(try text.trim().parse_digits(10))
}

pub fn Design.after(self, change: Change) -> Design {
  claim if change is :unhang(scene) {
    result.hoop(scene) is none and result.order == @order.filter(beat => beat.scene != scene)
  }

  // Nothing but setting the gold figure changes it, and setting it changes nothing else.
  claim if change is :set_gold(gold) {
    result == Design { ..self, gold }
  } else {
    result.gold == @gold
  }

  var next = copy self
  match change {
    :hang(hoop) => {
      // It goes last, so that a refusal names it first.
      next.hoops.retain(other => other.scene != hoop.scene)
      next.hoops.push(hoop)
    }
    :unhang(scene) => {
      next.hoops.retain(hoop => hoop.scene != scene)
      next.order.retain(beat => beat.scene != scene)
    }
    :move_ramp(start) => next.start = start
    :move_platform(column, height) => next.station = Station { ..@station, column, height }
    :fit_brakes(brakes) => next.station.brakes = brakes.strength
    :retitle(title) => next.title = title
    :add_beat(scene) => next.order.push(Beat { scene, words: "" })
    :write_line(at, words) => next.order[at].words = words
    :move_beat(from, to) => {
      beat = next.order.remove(from)
      next.order.insert(to, beat)
    }
    :drop_beat(at) => _ = next.order.remove(at)
    :set_gold(gold) => next.gold = gold
  }

  next
}
