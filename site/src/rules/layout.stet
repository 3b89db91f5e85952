// Where the islands are, and which are pinned. This is all that a player can change.
import json { Json }
import ./pose { Pose }

pub type Layout { pub readonly poses: List<Pose>, pub readonly pins: List<Bool> }
  claim @pins.size == @poses.size

pub Layout is Json

pub fn Layout.new(poses: List<Pose>) -> Layout {
  claim result.poses == poses and not result.pins.has(true)

  Layout { poses, pins: List.filled(poses.size, false) }
}

pub spec fn holds_pinned(before: Layout, after: Layout) -> Bool {
  after.poses.size == before.poses.size and every i, is_pinned in before.pins {
    if is_pinned { after.poses[i] == before.poses[i] }
  }
}

// Every drag, tow and hint comes through here, so none of them can shift a pinned island.
pub fn Layout.move_to(edit self, proposed: [Pose]) {
  require proposed.size == @poses.size
  claim @pins == old @pins
  claim every i, pose in @poses {
    pose == if @pins[i] { old @poses[i] } else { proposed[i] }
  }

  @poses = List.filled_by(proposed.size, i => if @pins[i] { @poses[i] } else { proposed[i] })
}

pub fn Layout.place_alone(edit self, island: Int, pose: Pose) {
  claim @pins == old @pins and @poses.size == old @poses.size
  claim every i, now in @poses {
    now == if i == island and not @pins[i] { pose } else { old @poses[i] }
  }

  @move_to(with_one_moved(@poses, island, pose))
}

pub fn with_one_moved(poses: [Pose], island: Int, pose: Pose) -> List<Pose> {
  List.filled_by(poses.size, i => if i == island { pose } else { poses[i] })
}

pub fn Layout.toggle_pin(edit self, island: Int) {
  require 0 <= island < @pins.size
  claim @poses == old @poses
  claim every i, is_pinned in @pins { (is_pinned != old @pins[i]) == (i == island) }

  @pins[island] = not @pins[island]
}
