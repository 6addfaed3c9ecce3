// Shows that the gaps between a column's layers are the well's intervals of lost core.

part of logs

proof fn gaps_ignore_order(
  a: [Bed],
  b: [Bed],
  region: Region,
  scheme: [Text],
  lookup: readonly fn(Str) -> Meaning,
) {
  require is_permutation(a, b)

  claim logged_gap_changes(a, region, scheme, lookup)
    == logged_gap_changes(b, region, scheme, lookup)

  permutation_has_same_items(a, b)
  prove every below in a {
    a.count(above => is_gap_change(a, below, above, region, scheme, lookup))
      == b.count(above => is_gap_change(b, below, above, region, scheme, lookup))
  } by {
    prove every above in a {
      is_lost(above.base, below.top, a, scheme, lookup)
        == is_lost(above.base, below.top, b, scheme, lookup)
    }
  }
}

// Across a gap, a bed above all of the others can only follow the highest that was recovered.
proof fn follows_highest_layer(
  lower: [Bed],
  bed: Bed,
  region: Region,
  scheme: [Text],
  lookup: readonly fn(Str) -> Meaning,
) {
  require is_stacked(lower), every below in lower { bed.base <= below.top }
  require scheme.size <= 1 << 48

  claim lower.count(below => is_gap_change(lower, below, bed, region, scheme, lookup)) == Int(
    layers_of(lower, scheme, lookup).last() is some(layer)
      and layer.top != bed.base
      and facies_of(bed, scheme, lookup) is some(to)
      and region.has_change(layer.facies, to)
  )
  decreases lower.size

  if lower.size >= 1 {
    spec rest = lower[..lower.size - 1]
    spec highest = lower[lower.size - 1]
    if facies_of(highest, scheme, lookup) is none {
      follows_highest_layer(rest, bed, region, scheme, lookup)
    } else {
      // Recovered core lies between the bed and every other below it.
      prove every below in rest { not is_lost(bed.base, below.top, lower, scheme, lookup) }
    }
  }
}

// A new bed on top fills none of the gaps below it.
proof fn one_more_bed_over_gaps(
  lower: [Bed],
  bed: Bed,
  region: Region,
  scheme: [Text],
  lookup: readonly fn(Str) -> Meaning,
) {
  require is_stacked(lower), bed.top < bed.base, every below in lower { bed.base <= below.top }

  claim logged_gap_changes(lower + [bed], region, scheme, lookup)
    == logged_gap_changes(lower, region, scheme, lookup)
      + lower.count(below => is_gap_change(lower, below, bed, region, scheme, lookup))

  spec beds = lower + [bed]

  prove beds.count(above => is_gap_change(beds, bed, above, region, scheme, lookup)) == 0
  prove every below in lower {
    beds.count(above => is_gap_change(beds, below, above, region, scheme, lookup))
      == lower.count(above => is_gap_change(lower, below, above, region, scheme, lookup))
        + Int(is_gap_change(lower, below, bed, region, scheme, lookup))
  } by {
    prove every above in beds {
      is_lost(above.base, below.top, beds, scheme, lookup)
        == is_lost(above.base, below.top, lower, scheme, lookup)
    }

    count_same(
      beds,
      above => is_gap_change(beds, below, above, region, scheme, lookup),
      above => is_gap_change(lower, below, above, region, scheme, lookup),
    )
  }
}

proof fn stacked_gap_changes(
  beds: [Bed],
  region: Region,
  scheme: [Text],
  lookup: readonly fn(Str) -> Meaning,
) {
  require is_stacked(beds), scheme.size <= 1 << 48

  claim column_gap_changes(layers_of(beds, scheme, lookup), region)
    == logged_gap_changes(beds, region, scheme, lookup)
  decreases beds.size

  if beds.size >= 1 {
    spec lower = beds[..beds.size - 1]
    spec bed = beds[beds.size - 1]
    stacked_gap_changes(lower, region, scheme, lookup)
    one_more_bed_over_gaps(lower, bed, region, scheme, lookup)
    follows_highest_layer(lower, bed, region, scheme, lookup)
  }
}
