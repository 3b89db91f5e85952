// The steps that Undo and Redo can take. They're in plain sight, so that the game's claims can say
// what's in them.
import ./layout { Layout }

const most_steps = 1000

// What's at the far end of a step. The hint record goes with the layout, or else Start over and
// Undo would launder a hint.
pub data Snapshot { layout: Layout, is_aided: Bool, is_start_over: Bool = false }

// The nearest step each way is the last of its list.
pub type History {
  pub readonly past: List<Snapshot> = [],
  pub readonly future: List<Snapshot> = [],
}

pub fn History.new() -> History { History {} }

pub spec fn History.start_overs(self) -> Int {
  @past.count(step => step.is_start_over) + @future.count(step => step.is_start_over)
}

// Adds a step that has just been taken, and drops what could have been redone.
pub fn History.record(edit self, take step: Snapshot) {
  if @past.size >= most_steps { _ = @past.remove(0) }
  @past.push(step)
  @future.clear()
}

// These two return the step that they take, and keep the way back to this layout and record.

pub fn History.undo(edit self, layout: Layout, is_aided: Bool) -> Snapshot? {
  step = try @past.pop()
  @future.push(Snapshot { layout, is_aided, is_start_over: step.is_start_over })
  step
}

pub fn History.redo(edit self, layout: Layout, is_aided: Bool) -> Snapshot? {
  step = try @future.pop()
  @past.push(Snapshot { layout, is_aided, is_start_over: step.is_start_over })
  step
}
