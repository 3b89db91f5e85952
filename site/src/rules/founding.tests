// Saved games and shared addresses name a village by its seed, so a seed has to make the same
// village in every version. These were recorded from the first version that was published. If one
// fails, people's saved games no longer match their islands: don't just record it again.
import codec
import sha256
import ./chapters { Chapter, Voyage }
import ./village { Post }

fn point_text(point: Point) -> Text { "{point.x},{point.y}" }

fn post_text(post: Post) -> Text {
  "{post.island} {point_text(post.foot)} {point_text(post.tip)}"
}

// All that a player sees of a village. It's written out by hand, so that a renamed field or a new
// one doesn't change it.
fn description(voyage: Voyage) -> List<Text> {
  village = voyage.puzzle().village
  islands = village.islands.map(it => "{it.landmark.title}: {it.shore.map(point_text).join(" ")}")
  bridges = village.bridges.map(it => {
    "{it.length} less {it.slack}: {post_text(it.from)} to {post_text(it.to)}"
  })

  islands + bridges
}

fn fingerprint(voyages: [Voyage]) -> Text {
  codec.hex(sha256.sha256(voyages.flat_map(description).join("\n"))[..6])
}

test "First Light has the shores, posts and bridges that it always had" {
  expect description(Chapter.first_light.voyage()) == [
    "Pines: 332,23 281,163 178,264 70,332 -39,322 -169,260 -319,156 -361,-6 -302,-135 -199,-237 -53,-298 40,-323 220,-292 332,-148",
    "Pond: 328,-29 238,116 174,207 79,344 -72,370 -245,303 -289,111 -274,14 -266,-108 -202,-277 -64,-332 98,-320 235,-252 322,-130",
    "Keep: 313,16 272,99 190,235 81,352 -60,340 -188,217 -223,124 -327,-6 -309,-137 -218,-279 -68,-322 65,-304 221,-254 287,-116",
    "5 less 2: 0 40,-323 48,-392 to 2 -188,217 -233,269",
    "6 less 2: 1 -64,-332 -77,-400 to 2 272,99 337,122",
    "5 less 2: 0 332,-148 396,-176 to 1 -266,-108 -330,-134",
  ]
}

test "an old address opens the village that it always did, with or without a seed" {
  set_time_limit(120s)
  (name, own, made_up) = each([
    ("first_light", "726fc31bfc98", "9ccfea8bf395"),
    ("larkrise", "ef0907347172", "e3ae7de02199"),
    ("thistledown", "5a80309f52dd", "610f5e5be7c3"),
    ("kites_rest", "231061d7ebfb", "8a1363096d7b"),
    ("windlass", "f1bf86269420", "55b683a01f71"),
    ("mares_tail", "3470139d806e", "e8bf02da70c5"),
    ("anvil_head", "3b688f8d7496", "94da7bacc4b5"),
    ("high_haven", "d8e31341340d", "ccfd0d92caed"),
  ])
  expect fingerprint([addressed(name, none)]) == own

  // Twelve seeds, from the first to the last.
  expect fingerprint(List.filled_by(12, i => addressed(name, "{i * 90_909}"))) == made_up
}

fn addressed(name: Str, seed: Str?) -> Voyage {
  Voyage.parse(name, seed) else panic("an old address no longer names a village")
}

// Making an island checks its shore, and would panic at one that the judge's proofs don't cover.
test "any shore goes just once round its middle, well within the limits on an island" (seed: Int) {
  var rng = random.new(seed)
  shore = Island { landmark: :mill, shore: rough_shore(edit rng) }.shore
  var laps = 0
  for i, point in shore {
    next = shore[(i + 1) % shore.size]
    expect point.x * next.y - point.y * next.x > 9000 and distance(Point {}, point) < 5 * pace
    if point.y < 0 and next.y >= 0 { laps += 1 }
  }

  expect laps == 1
}
