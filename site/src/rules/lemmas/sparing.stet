// What towing leaves alone, in any game and in the judge's own terms.
part of play

// All through a drag or a run of nudges with Tow, the judge finds a bridge between two other
// islands in range if it fitted when that began.
pub proof fn towing_spares_others(play: Play, bridge: Size) {
  require play.way == :tow and bridge < play.puzzle.village.bridges.size

  spec village = play.puzzle.village
  spec latest = if play.drag is none { play.run } else { play.drag?.move }
  claim if latest is some(move)
      and not village.bridges[bridge].touches(move.group.leader)
      and survey(village, move.before.poses) returns began
      and survey(village, play.layout.poses) returns now {
    now.spans[bridge].tension == :taut or not began.spans[bridge].is_usable()
  }

  prove if latest is some(move) {
    spares_ties(move.tow, move.group.leader, move.before.poses, play.layout.poses)
  }

  prove if latest is some(move)
      and survey(village, move.before.poses) returns began
      and began.spans[bridge].is_usable() {
    move.tow.ties.has(village.bridges[bridge])
      and is_in_range(village.bridges[bridge], move.before.poses)
  }
}
