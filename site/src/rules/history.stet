// The steps that Undo and Redo can take. They're in plain sight, so that the game's claims can say
// what's in them.
import ./layout { Layout }

const most_steps = 1000

// What's at the far end of a step. The hint record goes with the layout, or else Start over and
// Undo would launder a hint.
pub data Snapshot { layout: Layout, is_aided: Bool, is_start_over: Bool = false }

// The nearest step each way is the last of its list.
pub type History {
  pub readonly past: List<Snapshot> = [],
  pub readonly future: List<Snapshot> = [],
}

pub fn History.new() -> History { History {} }

pub spec fn History.start_overs(self) -> Int {
  @past.count(step => step.is_start_over) + @future.count(step => step.is_start_over)
}

// Adds a step that leads back to this layout and record, and drops what could have been redone.
pub fn History.record(edit self, take layout: Layout, is_aided: Bool) {
  if @past.size >= most_steps { _ = @past.remove(0) }
  @past.push(Snapshot { layout, is_aided })
  @future.clear()
}

// Says that the step that has just been recorded was a Start over.
pub fn History.mark_start_over(edit self) { @past[@past.size - 1].is_start_over = true }

// Undo goes back, and Redo goes forward.
pub type Direction = back | forward

// Returns the step that it takes, and keeps the way to return to this layout and record.
pub fn History.retrace(
  edit self,
  direction: Direction,
  layout: Layout,
  is_aided: Bool,
) -> Snapshot? {
  step = try if direction == :back { @past.pop() } else { @future.pop() }
  way_back = Snapshot { layout, is_aided, is_start_over: step.is_start_over }
  if direction == :back { @future.push(way_back) } else { @past.push(way_back) }
  step
}
