// Shows that what holds of a well's sorted beds holds of them in the order they were logged.

part of logs

proof fn stacked_beds_are_apart(sorted: [Bed], logged: [Bed]) {
  require is_stacked(sorted), is_permutation(sorted, logged)

  claim are_apart(logged)

  prove every at in 0..sorted.size {
    logged.count(other => share_depths(sorted[at], other)) == 1
  } by {
    count_differs_at(sorted, at, other => share_depths(sorted[at], other), _ => false)
  }

  permutation_has_same_items(logged, sorted)
}
