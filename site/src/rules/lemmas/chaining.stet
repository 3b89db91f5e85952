// Why a move keeps to its way from beginning to end, if each stretch of it does.
part of move

proof fn follows_on(way: Way, village: Village, party: Party, a: Layout, b: Layout, c: Layout) {
  require a.poses.size == b.poses.size == c.poses.size == party.members.size == village.islands.size
  require follows_way(way, village, party, a, b) and follows_way(way, village, party, b, c)
  claim follows_way(way, village, party, a, c)
}
