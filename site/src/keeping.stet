// Which designs a shelf takes, and the order that they stand in.
import json { Json }
import ./design { Design, are_alike }

pub const shelf_size = 12

// A newer design has a higher `number`. No two share an `id`, though two tabs that keep at the same
// moment may choose the same number.
pub data Kept { key id: Text, number: Int, design: Design }
pub Kept is Json { is_saved = true }

pub type Refusal = already_kept | full

pub fn has_design(shelf: [Kept], seed: Design) -> Bool {
  shelf.any(kept => are_alike(kept.design, seed))
}

// What to add to the shelf in order to keep `seed`.
pub fn admit(shelf: [Kept], seed: Design, id: Str) -> Kept {
  spec is_there = any kept in shelf { are_alike(kept.design, seed) }
  claim succeeds == (not is_there and shelf.size < 12)
  claim if succeeds { result.design == seed and result.id == id }
  claim if succeeds {
    every kept in shelf { kept.number < result.number }
  }

  if has_design(shelf, seed) { fail Refusal.already_kept }
  if shelf.size >= shelf_size { fail Refusal.full }
  newest = shelf.map(kept => kept.number).max() else 0
  Kept { id, number: newest + 1, design: seed }
}

pub fn newest_first(shelf: [Kept]) -> List<Kept> {
  claim is_permutation(result, shelf)
  claim every i in 1..result.size { result[i - 1].number >= result[i].number }

  shelf.sorted_by(kept => -kept.number)
}
