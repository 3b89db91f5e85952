// A set of islands is kept as marks, which say of each island whether it's in the set.

// The marks of a set that has just this island.
pub fn only(island: Int, island_count: Size) -> List<Bool> {
  List.filled_by(island_count, other => other == island)
}

// The islands that are in a set, in order.
pub fn marked(marks: [Bool]) -> List<Int> {
  List.filled_by(marks.size, i => Int(i)).filter(i => marks[i])
}
