// The game that's being played, and what the page does about each change to it. The rules of play
// are in rules/play.stet.
import widgets/toasts
import ../rules/chapters { Chapter, Voyage }
import ../rules/links { usable_links }
import ../rules/marks { marked }
import ../rules/move { Way }
import ../rules/play { Play }
import ../rules/pose { Pose }
import ../rules/reading { lost_bridges }
import ../rules/storm { Shape }
import ../rules/survey { survey }
import ../rules/swing { Cluster, untied }
import ./address
import ./flight
import ./saves

var current = Play(opening_voyage(), saves.logbook, screen_shape())
pub var selected: Int? = none

// How many times a game has been taken up. What changes along with this wasn't the player's doing.
pub var sitting = 0

// The bridges that a hint has just broken. The next change to the game clears it.
pub var bridges_let_go: List<Int> = []

pub live voyage = @current.voyage
pub live village = @current.puzzle.village
pub live layout = @current.layout
pub live is_aided = @current.is_aided
pub live way = @current.way

// What's drawn, which is the layout unless it's in flight.
pub live poses = flight.drawn(@layout.poses)
pub live found = if flight.is_over { @current.found } else { survey(@village, @poses) }

pub live is_moored = @current.is_moored() and flight.is_over

pub live is_nearly_moored = swing.do_most_fit(@found) and not @found.is_won()

pub live is_coached = saves.logbook.honors.is_empty() and @found.usable_count() == 0

pub live swinging: List<Cluster> = if @is_nearly_moored {
  swing.swinging_clusters(usable_links(@village, @found), @layout.pins)
} else {
  []
}

// The islands that nothing holds at all: no pin, no bridge and not the player.
pub live drifting = untied(@village, @found).filter(i => not @layout.pins[i] and @selected != i)

// The islands that Group would move, with the selected one.
pub live members: List<Int> = if @selected is some(island) {
  marked(@current.group(island).members)
} else {
  []
}

pub live held = @current.held()
pub live can_undo = @current.can_undo()
pub live can_redo = @current.can_redo()

// The village that the address names, or else the one that was played last.
fn opening_voyage() -> Voyage {
  address.named_voyage() else saves.logbook.games.last()?.voyage else Chapter.first_light.voyage()
}

fn screen_shape() -> Shape {
  (width, height) = Window.size()
  if width >= height { :wide } else { :tall }
}

fn take_up(destination: Voyage) {
  flight.land()
  chosen = @way
  @current = Play(destination, saves.logbook, screen_shape())
  @current.choose(chosen)
  @sitting += 1
  @bridges_let_go = []
}

pub fn open(destination: Voyage) {
  take_up(destination)
  @selected = none
  settle()
}

// Follows another tab that has played on in this village, and returns whether one had. That leaves
// nothing to undo, since Undo would erase the other's work.
pub fn catch_up() -> Bool {
  saved = saves.logbook.game_for(@voyage) else return false
  if saved.layout == @current.layout_at_rest() and saved.is_aided == @is_aided { return false }
  take_up(@voyage)
  true
}

pub fn start_over() {
  before = copy @layout.poses
  @current.start_over(screen_shape())
  @selected = none
  settle()
  flight.take_off(before)
}

// Every change to the layout ends here, once it's over.
fn settle() {
  flight.land()
  @bridges_let_go = []
  saves.record(@current)
}

// While an island is held, it stays the selected one.
pub fn select(island: Int?) {
  if @held is none { @selected = island }
}

// With no island selected there's no bar to show the choice, so a toast does.
pub fn choose(chosen: Way) {
  @current.choose(chosen)
  if @selected is none { toasts.show("{@way.title} is chosen.", duration: 2s) }
}

pub fn pick_up(island: Int) {
  select(island)
  flight.land()
  @current.pick_up(island)
}

pub fn steer(pose: Pose) {
  island = @held else return
  if @layout.pins[island] { explain_pin(island) }
  @current.steer(pose)
}

// A drag tries to move the island many times a second, and it's enough to be told once.
action explain_pin(island: Int) {
  skip if running for island

  toasts.show("{@village.name_of(island)} is pinned. Unpin it to move it.", duration: 3s)
  await sleep(3s)
}

pub fn toggle_pin() {
  island = @selected else return
  if @current.toggle_pin(island) { settle() }
}

pub fn put_down() {
  if @current.put_down() { settle() }
}

pub fn put_back() { @current.put_back() }

// Shifts or spins the selected island a little.
pub fn nudge(dx: Int = 0, dy: Int = 0, degrees: Int = 0) {
  island = @selected else return
  flight.land()
  if @layout.pins[island] { explain_pin(island) }
  if @current.nudge(island, dx, dy, degrees) { settle() }
}

// Blows one island to where it could go, or else points out a pin that's in the way.
pub fn take_hint() {
  before = copy @layout.poses
  found_before = copy @current.found
  advice = @current.take_hint() else return
  @selected = advice.island
  settle()
  @bridges_let_go = lost_bridges(found_before, @current.found)
  if @layout.pins[advice.island] {
    toasts.show("The wind would move {@village.name_of(advice.island)}. Unpin it, and ask again.")
  } else {
    flight.take_off(before)
  }
}

pub fn undo() {
  if @current.undo() { settle() }
}

pub fn redo() {
  if @current.redo() { settle() }
}
