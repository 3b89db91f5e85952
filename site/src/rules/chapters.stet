// The villages that the page offers, from the gentlest to the hardest.
import json { Json }
import ./founding { Recipe }
import ./puzzle { Puzzle }

pub table Chapter | title: Str    | islands: Size | bridges: Size | tight: Size | seed: Seed {
  first_light     | "First Light" | 3             | 3             | 0           | 1
  larkrise        | "Larkrise"    | 4             | 5             | 0           | 2
  thistledown     | "Thistledown" | 5             | 7             | 0           | 3
  kites_rest      | "Kite's Rest" | 6             | 9             | 2           | 4
  windlass        | "Windlass"    | 7             | 11            | 4           | 5
  mares_tail      | "Mare's Tail" | 8             | 13            | 7           | 6
  anvil_head      | "Anvil Head"  | 9             | 15            | 11          | 7
  high_haven      | "High Haven"  | 10            | 18            | 18          | 8
}

pub const seed_count = 1_000_000
pub type Seed = Int where 0 <= it < seed_count

// Names one village. With a seed other than the chapter's own, it's another of the same size.
pub data Voyage { chapter: Chapter, seed: Seed }
pub Voyage is Json

// Reads the two parts of an address. Without a seed, it's the chapter's own village.
pub fn Voyage.parse(name: Str, seed_text: Str?) -> Voyage? {
  chapter = try Chapter.from_name(name)
  digits = seed_text else return chapter.voyage()
  Voyage { chapter, seed: try Seed.of(try digits.to_int()) }
}

pub fn Chapter.voyage(self) -> Voyage { Voyage { chapter: self, seed: @seed } }
pub fn Chapter.number(self) -> Int { Int(self) + 1 }
pub fn Chapter.next(self) -> Chapter? { Chapter.all.get(Int(self) + 1) }

pub fn Voyage.is_original(self) -> Bool { @seed == @chapter.seed }

pub fn Voyage.title(self) -> Text {
  if @is_original() { @chapter.title } else { "{@chapter.title} no. {@seed}" }
}

pub fn Voyage.puzzle(self) -> Puzzle {
  claim result.village.islands.size == @chapter.islands
  claim result.village.bridges.size == @chapter.bridges

  recipe = Recipe {
    island_count: @chapter.islands,
    bridge_count: @chapter.bridges,
    tight_count: @chapter.tight,
  }

  founding.found(recipe, @seed)
}
