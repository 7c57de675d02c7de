// Why an edit keeps the way on from the joints that it leaves alone.
part of track

spec fn Track.place_of(self, way: Branch) -> Int {
  @rails.find_last_where(rail => rail == way.rail) else 0
}

proof fn way_is_chosen(track: Track, way: Branch) {
  require track.takes(way)

  spec at = track.place_of(way)
  claim 0 <= at < track.rails.size
    and track.rails[at] == way.rail
    and track.is_chosen(at, way.start(), way.heading)
}

proof fn chosen_is_way(track: Track, way: Branch, at: Int) {
  require 0 <= at < track.rails.size, track.rails[at] == way.rail
  require track.is_chosen(at, way.start(), way.heading)

  claim track.takes(way)
}

proof fn removing_keeps_way(before: Track, after: Track, rail: Rail, way: Branch) {
  require before.fits_in_a_save(), before.takes(way), way.rail != rail
  require after.rails == before.rails.filter(other => other != rail)
  require after.shut == before.shut.filter(branch => branch.rail != rail)

  claim after.takes(way)

  way_is_chosen(before, way)
  at = before.place_of(way)
  prove every branch: Branch {
    if branch.rail != rail { after.shut.has(branch) == before.shut.has(branch) }
  }

  if before.rails.find(rail) is some(gap) {
    (head, tail) = (before.rails[..gap], before.rails[gap + 1..])
    prove before.rails == head + [rail] + tail
    filter_join(head + [rail], tail, other => other != rail)
    filter_all(head, other => other != rail)
    filter_all(tail, other => other != rail)
    prove after.rails == head + tail
    chosen_is_way(after, way, if at < gap { at } else { at - 1 })
  } else {
    filter_all(before.rails, other => other != rail)
    chosen_is_way(after, way, at)
  }
}

proof fn moving_keeps_way(before: Track, after: Track, joint: Joint, height: Height, way: Branch) {
  require before.fits_in_a_save(), before.can_move(joint, height), before.takes(way)
  require not way.rail.touches(joint), way.start() != (Joint { ..joint, height })
  require after.rails == before.rails.map(rail => rail.with_joint_moved(joint, height))
  require after.shut == before.shut.map(branch => Branch {
    ..branch,
    rail: branch.rail.with_joint_moved(joint, height),
  })

  claim after.takes(way)

  way_is_chosen(before, way)
  prove after.shut.has(way) == before.shut.has(way)
  prove every i, rail in before.rails {
    if before.shut.has(Branch { ..way, rail }) {
      after.shut.has(Branch { ..way, rail: after.rails[i] })
    }
  }

  // No rail has changed its place in the list, and each rival that was shut still is.
  chosen_is_way(after, way, before.place_of(way))
}

spec fn has_none_twice(rails: [Rail]) -> Bool {
  every i, rail in rails {
    every earlier in 0..i { rails[earlier] != rail }
  }
}

proof fn no_exit_is_twice(rails: [Rail], joint: Joint, heading: Heading) {
  claim if has_none_twice(rails) {
    has_none_twice(rails.filter(rail => rail.leaves(joint, heading)))
  }

  if rails.size > 0 { no_exit_is_twice(rails[..rails.size - 1], joint, heading) }
}
