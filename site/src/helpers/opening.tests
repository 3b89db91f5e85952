// Opens the page for a test, on a screen and in a village of its choosing.
import json
import test_tabs { BrowserTab, open_blank_tab }
import ../rules/chapters { Chapter, Voyage }
import ../rules/layout { Layout }
import ../rules/logbook { SavedGame }
import ../rules/pose { Pose }

pub data Screen { width: Int, height: Int, is_touch: Bool }

pub fn mouse_screen(width: Int, height: Int) -> Screen { Screen { width, height, is_touch: false } }
pub fn touch_screen(width: Int, height: Int) -> Screen { Screen { width, height, is_touch: true } }

pub const desktop = mouse_screen(1366, 800)
pub const phone = touch_screen(360, 740)
pub const sideways_phone = touch_screen(740, 360)

// Every frame has to be drawn, so a low rate makes a test quick. A test that waits a lot can lower
// it further, and one that looks at an animation frame by frame has to raise it.
const frame_rate = 10

// A tab with no page in it yet.
pub fn tab_on(screen: Screen) -> BrowserTab {
  tab = open_blank_tab()
  if screen.is_touch { tab.add_touch_screen() }
  tab.resize(screen.width, screen.height)
  tab.set_frame_rate(frame_rate)
  tab
}

// Opens a listed village with nothing saved.
pub fn open(chapter: Chapter, screen: Screen = desktop) -> BrowserTab {
  tab = tab_on(screen)
  tab.visit("/?village={chapter.name}")
  tab
}

// Opens a village in the middle of a game, as though it had been left like this. It's the listed
// one, unless there's a seed.
pub fn resume(
  chapter: Chapter,
  poses: List<Pose>,
  screen: Screen = desktop,
  seed: Int? = none,
) -> BrowserTab {
  voyage = Voyage { chapter, seed: seed else chapter.seed }
  game = json.encode(SavedGame { voyage, layout: Layout(poses) })
  tab = tab_on(screen)
  tab.store(:local, "logbook", `{"games":[` + game + "]}")
  tab.visit("/")
  tab
}
