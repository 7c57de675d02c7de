// A tale is a puzzle: a story to tell, and the fixed parts of the fairground to tell it with.
import ./car { Station, platform_rails }
import ./field { Height }
import ./scene { Hoop, Scene }
import ./track { Rail, Track, line }

pub data Beat { scene: Scene, words: Text }

pub data Tale { title: Text, beats: List<Beat>, hoops: List<Hoop>, start: Height, station: Station }

pub fn Tale.scenes(self) -> List<Scene> { @beats.map(beat => beat.scene) }

// The car starts from rest at the top of this rail.
pub fn Tale.ramp(self) -> Rail { Rail { column: 2, left: @start, right: @start - 24 } }

pub fn Tale.platform(self) -> List<Rail> {
  line(@station.column, List.filled(platform_rails + 1, Int(@station.height)))
}

pub fn Tale.bare_track(self) -> Track { Track { rails: [@ramp()] + @platform() } }
