// Layouts of the listed villages that more than one file of page tests starts from.
import ../rules/chapters { Chapter }
import ../rules/geometry { Point }
import ../rules/layout { with_one_moved }
import ../rules/pose { Pose }
import ../rules/samples { moored_high_haven, moored_larkrise }
import ../rules/village { Landmark }

// A layout of a listed village, with one island somewhere else.
pub fn with_island_at(
  chapter: Chapter,
  layout: [Pose],
  island: Landmark,
  pose: Pose,
) -> List<Pose> {
  index = chapter.voyage().puzzle().village.islands.find_where(it => it.landmark == island)
  with_one_moved(layout, index else panic("{chapter.title} has no {island.title}"), pose)
}

// Where Keep wins First Light, while the other two are as `first_light_with` has them.
pub const keep_home = Point { x: 486, y: -1053 }

// First Light, moored but for the islands that are given. Pines stays in the middle of the sky.
pub fn first_light_with(
  pond: Pose = Pose(1155, -61),
  keep: Pose = Pose(keep_home.x, keep_home.y),
) -> List<Pose> {
  [Pose(0, 0), pond, keep]
}

// Larkrise, moored but for the islands that are given.
pub fn larkrise_with(
  pond: Pose = moored_larkrise[0],
  mill: Pose = moored_larkrise[1],
  keep: Pose = moored_larkrise[2],
  chapel: Pose = moored_larkrise[3],
) -> List<Pose> {
  [pond, mill, keep, chapel]
}

// In each of these, only Keep is left to place. It's about six paces north of home, one pace north
// of it, and far to the south, where both of its bridges have snapped.
pub const first_light_but_keep = first_light_with(keep: Pose(486, -1700))
pub const first_light_but_a_pace = first_light_with(keep: Pose(486, -1153))
pub const first_light_with_keep_adrift = first_light_with(keep: Pose(0, 1500))

// Bridges A, C and D fit, and Keep is far to the east.
pub const larkrise_but_keep = larkrise_with(keep: Pose(4000, 0))

// Bridge A droops, and C crosses both Pond and Mill.
pub const tangled_larkrise = larkrise_with(
  pond: Pose(0, 0, 60),
  mill: Pose(0, -700, 30),
  keep: Pose(3000, 0),
  chapel: Pose(-3000, 0),
)

// Moored High Haven, drawn together to this part of its size, so that its islands crowd or overlap.
pub fn squeezed_high_haven(percent: Int) -> List<Pose> {
  moored_high_haven.map(pose => Pose(pose.x * percent / 100, pose.y * percent / 100, pose.degrees))
}
