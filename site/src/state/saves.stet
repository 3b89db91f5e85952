// The logbook, as it's kept in the browser.
import storage
import ../rules/logbook { Logbook }
import ../rules/play { Play }
import ./travel

live slot = storage.slot("logbook", Logbook(), on.outside_change: travel.catch_up())

pub live logbook = @slot.value

pub fn record(play: Play) { @slot.change(it => it.record(play)) }

// A tab that's frozen, or kept for the Back button, doesn't hear what the others save.
task read_on_waking {
  loop {
    await Window.wait_for(["visibilitychange", "pageshow"])
    @slot.read_again()
  }
}
