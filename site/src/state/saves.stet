// The logbook, as it's kept in the browser.
import storage
import ../rules/logbook { Logbook }
import ../rules/play { Play }

live slot = storage.slot("logbook", Logbook())

pub live logbook = @slot.value

pub fn record(play: Play) { @slot.change(it => it.record(play)) }
