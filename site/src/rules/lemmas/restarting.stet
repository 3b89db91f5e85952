// What Undo and Redo make of a Start over, in any game. Nothing calls these functions, which are
// here for their claims.
part of play

// Undo puts back every island and pin, as they were before any drag, and the hint record too.
pub fn start_over_and_undo(edit play: Play, shape: Shape) {
  spec scattered = storm.scatter(old play.puzzle.village, old play.voyage.seed, shape)
  claim if old play.layout_at_rest() != scattered {
    play.layout == old play.layout_at_rest() and play.is_aided == old play.is_aided
  }

  play.start_over(shape)
  _ = play.undo()
}

// Undo and Redo leave what Start over did. If it added no step, and there's no earlier one to undo,
// Redo is left for whatever was undone before.
pub fn start_over_undo_and_redo(edit play: Play, shape: Shape) {
  spec scattered = storm.scatter(old play.puzzle.village, old play.voyage.seed, shape)
  spec is_step = old play.layout_at_rest() != scattered
  claim if is_step or old play.can_undo() or not old play.can_redo() { play.layout == scattered }
  claim if is_step { not play.is_aided }

  play.start_over(shape)
  _ = play.undo()
  _ = play.redo()
}
