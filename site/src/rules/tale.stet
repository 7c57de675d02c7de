// A tale is a puzzle: a story to tell, and the fixed parts of the fairground to tell it with.
import json { Json }
import ./car { Station, platform_rails }
import ./field { Heading, Joint, highest, lowest }
import ./scene { Hoops, Scene }
import ./track { Rail, Track, line }

pub data Beat is Json { scene: Scene, words: Text }

// Each of the eight has lines to trace in turn. A made tale has its maker's shortest win.
pub type Hint = sketches(List<Sketch>) | track(Track)

// One line of a hint. It has a height for each column, starting at `column`.
pub data Sketch { column: Int, heading: Heading, heights: List<Int> }

pub fn Sketch.joints(self) -> List<Joint> {
  List.filled_by(@heights.size, i => Joint {
    column: @column + i * @heading.sign(),
    height: @heights[i],
  })
}

pub fn Sketch.rails(self) -> List<Rail> {
  match @heading {
    :right => line(@column, @heights)
    :left => line(@column - @heights.size + 1, @heights.reversed())
  }
}

pub const ramp_drop = 24

// The foot of the ramp has to be in the field too.
pub type StartHeight = Int where lowest + ramp_drop <= it <= highest

// `id` names the tale in saved games and links. A win with at most `gold` rails earns a gold
// star. A made tale has no hint until it's been won, and no gold figure either unless one was
// typed.
pub data Tale {
  key id: Text = "",
  title: Text,
  tip: Text = "",
  beats: List<Beat>,
  hoops: Hoops,
  start: StartHeight,
  station: Station,
  gold: Int? = none,
  hint: Hint? = none,
}

pub fn Tale.scenes(self) -> List<Scene> { @beats.map(beat => beat.scene) }

// The car starts from rest at the top of this rail.
pub fn Tale.ramp(self) -> Rail { Rail { column: 2, left: @start, right: @start - ramp_drop } }

pub fn Tale.platform(self) -> List<Rail> {
  claim result.size == 4
  claim every i, rail in result {
    rail.column == @station.column + i
      and rail.left == @station.height
      and rail.right == @station.height
  }

  line(@station.column, List.filled(platform_rails + 1, Int(@station.height)))
}

pub fn Tale.bare_track(self) -> Track {
  claim result.is_built_on(result)

  Track { rails: [@ramp()] + @platform() }
}

// The track that the hint shows, with the ramp and the platform.
pub fn Tale.hinted_track(self) -> Track {
  match @hint else return @bare_track() {
    :sketches(lines) => Track { rails: @bare_track().rails + lines.flat_map(it => it.rails()) }
    :track(track) => track
  }
}

pub fn Tale.is_fixed(self, rail: Rail) -> Bool { @bare_track().rails.has(rail) }

// The ramp and the platform don't count against the player.
pub fn Tale.rails_laid(self, track: Track) -> Int { track.rails.size - @bare_track().rails.size }
