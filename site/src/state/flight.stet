// When the wind moves islands, the layout changes at once, and this lets the picture catch up.
import ../rules/pose { Pose }

const flight_milliseconds = 700.0

type Flight { from: List<Pose>, thousandths: Int }

var flight: Flight? = none

pub live is_over = @flight is none

// Where to draw the islands, which are really at `poses`.
pub fn drawn(poses: List<Pose>) -> List<Pose> {
  current = @flight else return poses
  List.filled_by(poses.size, i => current.from[i].part_way(poses[i], current.thousandths))
}

pub action take_off(from: List<Pose>) {
  restart if running

  if Window.matches_media("(prefers-reduced-motion: reduce)") { return }
  @flight = Flight { from, thousandths: 0 }
  began = await Window.next_frame()
  loop {
    progress = (await Window.next_frame() - began) / flight_milliseconds
    if progress >= 1.0 { break }
    eased = progress * progress * (3.0 - 2.0 * progress)
    @flight = Flight { from, thousandths: (1000.0 * eased).to_int_clamped(0, 1000) }
  }

  @flight = none
}

// Cuts a flight short, because the layout is about to change again.
pub fn land() {
  take_off.stop()
  @flight = none
}
