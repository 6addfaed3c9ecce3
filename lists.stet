// What the claims about lists and matrices share.

// The most items that a list can hold, which is 2^48. A proof's own lists have no limit, so a spec
// or a lemma has to state this one where it needs a size or a position to fit in a number.
pub const max_list_size = Size.max_items()

expect max_list_size == 1 << 48

pub spec fn is_square<T>(matrix: [List<T>], size: Int) -> Bool {
  matrix.size == size and every row in matrix { row.size == size }
}
