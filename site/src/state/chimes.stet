// A bell rings as each bridge comes to fit, higher as the village comes together.
import storage
import ./game
import ./speaker { Speaker }

// Two octaves of a pentatonic scale, in which no two notes clash.
const notes = [0, 2, 4, 7, 9, 12, 14, 16, 19, 21, 24]
const peal = [12, 16, 19, 24, 19, 24, 28]

live mute = storage.slot("mute", false)

pub live is_muted = @mute.value

pub fn toggle_mute() { @mute.set(not @is_muted) }

// How things stood at the last look, so that merely taking up a game rings nothing.
var last_sitting = game.sitting
var last_count = game.found.usable_count()
var was_moored = game.is_moored

task listen {
  restart on game.sitting, game.found.usable_count(), game.is_moored

  count = game.found.usable_count()
  if game.sitting == @last_sitting and not @is_muted {
    if game.is_moored and not @was_moored {
      for i, note in peal { Speaker.ring(note, 0.13 * F64(i)) }
    } else if count > @last_count {
      Speaker.ring(notes[count * (notes.size - 1) / game.found.spans.size], 0.0)
    }
  }

  @last_sitting = game.sitting
  @last_count = count
  @was_moored = game.is_moored
}
