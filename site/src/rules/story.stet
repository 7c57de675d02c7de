// Puts a ride into words. While it follows the tale it gets the tale's own lines, and from its
// first wrong scene the passengers make what they can of it.
import ./ride { Ride }
import ./scene { Scene }
import ./tale { Tale }
import ./track { Track }

pub data Line { scene: Scene, words: Text, is_backward: Bool, is_muddled: Bool }

// There's one line for each scene that was passed.
pub fn lines(tale: Tale, ride: Ride) -> List<Line> {
  claim never panics
  claim result.size == ride.seen.size
  claim every i in 0..result.size { result[i].scene == ride.seen[i].scene }
  claim every i, line in result {
    line.is_backward == (ride.trail[ride.seen[i].step].heading == :left)
  }

  // The tale's own words are only for a scene that came in its turn, as all before it did.
  claim every i, line in result { line.is_muddled == not is_in_turn(tale, ride, i) }
  claim every i, line in result {
    if is_in_turn(tale, ride, i) {
      line.words == tale.beats[i].words
    } else {
      line.words == muddle(
        line.scene,
        line.is_backward,
        ride.scenes()[..i].count(earlier => earlier == line.scene),
      )
    }
  }

  scenes = ride.scenes()
  told = beats_told(tale, scenes)
  List.filled_by(ride.seen.size, i => {
    scene = ride.seen[i].scene
    is_backward = ride.seen[i].turns % 2 == 1
    visits = scenes[..i].count(earlier => earlier == scene)
    words = if i < told { tale.beats[i].words } else { muddle(scene, is_backward, visits) }
    Line { scene, words, is_backward, is_muddled: i >= told }
  })
}

spec fn is_in_turn(tale: Tale, ride: Ride, at: Int) -> Bool {
  at < tale.beats.size
    and at < ride.seen.size
    and (every i in 0..=at { ride.seen[i].scene == tale.beats[i].scene })
}

// Nobody wins and gets a muddled ticket, or reads the whole tale in the station and loses.
pub proof fn ticket_agrees_with_verdict(tale: Tale, track: Track) {
  spec ride = Ride(tale, track)
  spec story = lines(tale, ride)
  claim ride.is_won
    == (ride.ending == :in_station
      and story.size == tale.beats.size
      and every line in story { not line.is_muddled })
}

// How many scenes match the tale before the first that doesn't.
pub fn beats_told(tale: Tale, scenes: [Scene]) -> Int {
  claim 0 <= result <= min(scenes.size, tale.beats.size)
  claim every i in 0..result { scenes[i] == tale.beats[i].scene }
  claim if result < min(scenes.size, tale.beats.size) { scenes[result] != tale.beats[result].scene }

  var told = 0
  while told < min(scenes.size, tale.beats.size) and scenes[told] == tale.beats[told].scene {
    told += 1
  }

  told
}

fn muddle(scene: Scene, is_backward: Bool, earlier_visits: Int) -> Text {
  if earlier_visits >= 2 { return "{scene.title} again. {weariness(earlier_visits)}" }
  if is_backward { seen_backward(scene) } else { seen_forward(scene) }
}

table weariness(earlier_visits: Int) -> Str {
  2    => "It was starting to look familiar."
  3    => "Somebody yawned."
  4    => "A child asked if it was nearly over."
  5    => "There was talk of refunds."
  else => "Nobody looked up."
}

pub table seen_forward(scene: Scene) -> Str {
  :castle   => "A castle turned up, for no clear reason."
  :dragon   => "A dragon burst in, having misheard its cue."
  :wedding  => "Suddenly everyone got married."
  :home     => "They popped home to check on the oven."
  :forest   => "Then there were a great many trees."
  :wolf     => "A wolf ate the next part of the plot."
  :granny   => "Somebody's granny wandered on."
  :ship     => "All at once, they were at sea."
  :whale    => "Nobody could account for the whale."
  :treasure => "They tripped over a fortune."
  :storm    => "It rained on all concerned."
  :frog     => "A frog stared at them."
  :kiss     => "Two strangers kissed, and apologized."
  :ghost    => "One of them had been dead all along."
  :rocket   => "Without warning, they left the planet."
  :moon     => "Meanwhile, the moon."
  :feast    => "The story stopped for cake."
}

table seen_backward(scene: Scene) -> Str {
  :castle   => "They backed into a castle, beeping."
  :dragon   => "A dragon breathed all its fire back in."
  :wedding  => "A happy couple gave back their rings."
  :home     => "They reversed through their own kitchen."
  :forest   => "A forest shrank into acorns."
  :wolf     => "A wolf coughed up a whole woodcutter."
  :granny   => "Granny unknitted a scarf."
  :ship     => "A ship rose from the deep, stern first."
  :whale    => "A whale spat out a stranger."
  :treasure => "They carefully buried all their money."
  :storm    => "The rain fell upward, and dried them."
  :frog     => "A frog thought better of it, and became a tadpole."
  :kiss     => "A kiss was taken back."
  :ghost    => "A ghost made a full recovery."
  :rocket   => "A rocket landed, and someone counted to ten."
  :moon     => "A cow jumped back over the moon."
  :feast    => "A cake was unbaked into eggs."
}

pub fn last_line(ride: Ride) -> Str {
  claim (result == "The End.") == ride.is_won
  claim (result == "And they all flew off and landed in the hay.")
    == (ride.last_car().footing is :ground)

  match ride.ending {
    :in_station => if ride.is_won { "The End." } else { "The end, apparently." }
    :stranded => "And there they sit to this day."
    :fell => "And they all flew off and landed in the hay."
  }
}

// What went wrong first, in a sentence or two for the player.
pub fn advice(tale: Tale, ride: Ride) -> Text {
  claim never panics

  scenes = ride.scenes()
  told = beats_told(tale, scenes)
  plot = match (tale.beats.get(told), scenes.get(told)) {
    (some(beat), some(seen)) => "Scene {told + 1} should be {beat.scene.title}, not {seen.title}."
    (some(beat), none) => "Scene {told + 1}, {beat.scene.title}, never came."
    (none, some(seen)) => "The tale was over, and then came {seen.title}."
    (none, none) => "Every scene was right."
  }

  match ride.ending {
    :in_station => plot
    :stranded => "{plot} The car stopped outside the station."
    :fell if ride.trail.any(car => tale.station.slows(car)) =>
      "{plot} The car was too fast for the brakes."
    :fell => "{plot} The car ran off a loose end."
  }
}
