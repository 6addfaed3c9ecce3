// Shows that what holds of a well's sorted beds holds of them in the order they were logged.

part of logs

proof fn stacked_beds_are_apart(sorted: [Bed], logged: [Bed]) {
  require is_stacked(sorted), is_permutation(sorted, logged)

  claim are_apart(logged)
}

spec fn layers_of(beds: [Bed], scheme: [Text], lookup: readonly fn(Str) -> Meaning) -> [Layer] {
  bed = beds.last() else return []
  lower = layers_of(beds[..beds.size - 1], scheme, lookup)
  facies = facies_of(bed, scheme, lookup) else return lower
  if not (0 <= facies <= 1 << 48) { return lower }
  lower + [Layer { top: bed.top, base: bed.base, facies }]
}

proof fn order_is_ignored(
  a: [Bed],
  b: [Bed],
  region: Region,
  scheme: [Text],
  lookup: readonly fn(Str) -> Meaning,
) {
  require is_permutation(a, b)

  claim logged_changes(a, region, scheme, lookup) == logged_changes(b, region, scheme, lookup)
}

// The highest layer is the highest bed's, or else there's a gap above it.
proof fn highest_layer(beds: [Bed], scheme: [Text], lookup: readonly fn(Str) -> Meaning) {
  require is_stacked(beds), beds.size >= 1

  claim if layers_of(beds, scheme, lookup).last() is some(layer) {
    layer.top >= beds[beds.size - 1].top
  }

  if beds.size > 1 { highest_layer(beds[..beds.size - 1], scheme, lookup) }
}

// A new bed on top can only be in contact with the bed just below it.
proof fn one_more_bed(
  lower: [Bed],
  bed: Bed,
  region: Region,
  scheme: [Text],
  lookup: readonly fn(Str) -> Meaning,
) {
  require is_stacked(lower + [bed]), lower.size >= 1

  claim logged_changes(lower + [bed], region, scheme, lookup)
    == logged_changes(lower, region, scheme, lookup)
      + Int(is_change(lower[lower.size - 1], bed, region, scheme, lookup))

  spec beds = lower + [bed]

  prove every at in 0..lower.size - 1 { bed.base < lower[at].top }

  prove beds.count(above => is_change(bed, above, region, scheme, lookup)) == 0
  sum_differs_at(
    lower,
    lower.size - 1,
    below => beds.count(above => is_change(below, above, region, scheme, lookup)),
    below => lower.count(above => is_change(below, above, region, scheme, lookup)),
  )
}

proof fn stacked_changes(
  beds: [Bed],
  region: Region,
  scheme: [Text],
  lookup: readonly fn(Str) -> Meaning,
) {
  require is_stacked(beds), scheme.size <= 1 << 48

  claim column_changes(layers_of(beds, scheme, lookup), region)
    == logged_changes(beds, region, scheme, lookup)
  decreases beds.size

  if beds.size >= 2 {
    spec lower = beds[..beds.size - 1]
    prove beds == lower + [beds[beds.size - 1]]
    stacked_changes(lower, region, scheme, lookup)
    one_more_bed(lower, beds[beds.size - 1], region, scheme, lookup)
    if beds.size >= 3 { highest_layer(lower[..lower.size - 1], scheme, lookup) }
  }
}

proof fn layers_are_recovered(beds: [Bed], scheme: [Text], lookup: readonly fn(Str) -> Meaning) {
  require scheme.size <= 1 << 48

  claim layers_of(beds, scheme, lookup) == recovered(beds, scheme, lookup)
  decreases beds.size

  if beds.size >= 1 { layers_are_recovered(beds[..beds.size - 1], scheme, lookup) }
}

proof fn recovery_ignores_order(
  a: [Bed],
  b: [Bed],
  scheme: [Text],
  lookup: readonly fn(Str) -> Meaning,
) {
  require is_permutation(a, b)

  claim is_permutation(recovered(a, scheme, lookup), recovered(b, scheme, lookup))
}

proof fn layers_are_stacked(beds: [Bed], scheme: [Text], lookup: readonly fn(Str) -> Meaning) {
  require is_stacked(beds)

  claim is_column(layers_of(beds, scheme, lookup))
  claim every layer in layers_of(beds, scheme, lookup) { layer.top >= beds[beds.size - 1].top }
  decreases beds.size

  if beds.size >= 1 { layers_are_stacked(beds[..beds.size - 1], scheme, lookup) }
}
