// Why a move keeps to its way from beginning to end, if each stretch of it does.
part of move

proof fn follows_on(way: Way, village: Village, group: Group, a: Layout, b: Layout, c: Layout) {
  require a.poses.size == b.poses.size == c.poses.size == group.members.size == village.islands.size
  require follows_way(way, village, group, a, b) and follows_way(way, village, group, b, c)
  claim follows_way(way, village, group, a, c)
}
