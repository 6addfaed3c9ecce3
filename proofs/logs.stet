// Shows that what holds of a well's sorted beds holds of them in the order they were logged.

part of logs

proof fn stacked_beds_have_sound_depths(sorted: [Bed], logged: [Bed]) {
  require is_stacked(sorted), is_permutation(sorted, logged)

  claim have_sound_depths(logged)
}

spec fn layers_of(beds: [Bed], scheme: [Text], lookup: readonly fn(Str) -> Meaning) -> [Layer] {
  bed = beds.last() else return []
  lower = layers_of(beds[..beds.size - 1], scheme, lookup)
  if facies_of(bed, scheme, lookup) is none { return lower }
  lower + [layer_of(bed, scheme, lookup)]
}

proof fn changes_ignore_order(
  a: [Bed],
  b: [Bed],
  contact: Contact,
  region: Region,
  scheme: [Text],
  lookup: readonly fn(Str) -> Meaning,
) {
  require is_permutation(a, b)

  claim logged_changes(a, contact, region, scheme, lookup)
    == logged_changes(b, contact, region, scheme, lookup)

  permutation_has_same_items(a, b)
  prove every below in a {
    a.count(above => is_change(below, above, a, contact, region, scheme, lookup))
      == b.count(above => is_change(below, above, b, contact, region, scheme, lookup))
  } by {
    prove every above in a {
      is_lost(above.base, below.top, a, scheme, lookup)
        == is_lost(above.base, below.top, b, scheme, lookup)
    }
  }
}

// A bed above all of the others can only follow the highest that was recovered.
proof fn follows_highest_layer(
  lower: [Bed],
  bed: Bed,
  contact: Contact,
  region: Region,
  scheme: [Text],
  lookup: readonly fn(Str) -> Meaning,
) {
  require is_stacked(lower), every below in lower { bed.base <= below.top }
  require scheme.size <= max_list_size

  claim lower.count(below => is_change(below, bed, lower, contact, region, scheme, lookup)) == Int(
    layers_of(lower, scheme, lookup).last() is some(layer)
      and contact_at(layer.top, bed.base) == contact
      and facies_of(bed, scheme, lookup) is some(to)
      and region.has_change(layer.facies, to)
  )
  decreases lower.size

  if lower.size >= 1 {
    spec rest = lower[..lower.size - 1]
    spec highest = lower[lower.size - 1]
    if facies_of(highest, scheme, lookup) is none {
      follows_highest_layer(rest, bed, contact, region, scheme, lookup)
    } else {
      // Recovered core lies between the bed and every other below it.
      prove every below in rest { not is_lost(bed.base, below.top, lower, scheme, lookup) }
    }
  }
}

// A new bed on top fills none of the gaps below it.
proof fn one_more_bed(
  lower: [Bed],
  bed: Bed,
  contact: Contact,
  region: Region,
  scheme: [Text],
  lookup: readonly fn(Str) -> Meaning,
) {
  require is_stacked(lower), bed.top < bed.base, every below in lower { bed.base <= below.top }

  claim logged_changes(lower + [bed], contact, region, scheme, lookup)
    == logged_changes(lower, contact, region, scheme, lookup)
      + lower.count(below => is_change(below, bed, lower, contact, region, scheme, lookup))

  spec beds = lower + [bed]

  prove beds.count(above => is_change(bed, above, beds, contact, region, scheme, lookup)) == 0
  prove every below in lower {
    beds.count(above => is_change(below, above, beds, contact, region, scheme, lookup))
      == lower.count(above => is_change(below, above, lower, contact, region, scheme, lookup))
        + Int(is_change(below, bed, lower, contact, region, scheme, lookup))
  } by {
    prove every above in beds {
      is_lost(above.base, below.top, beds, scheme, lookup)
        == is_lost(above.base, below.top, lower, scheme, lookup)
    }

    count_same(
      beds,
      above => is_change(below, above, beds, contact, region, scheme, lookup),
      above => is_change(below, above, lower, contact, region, scheme, lookup),
    )
  }
}

proof fn stacked_changes(
  beds: [Bed],
  contact: Contact,
  region: Region,
  scheme: [Text],
  lookup: readonly fn(Str) -> Meaning,
) {
  require is_stacked(beds), scheme.size <= max_list_size

  claim column_changes(layers_of(beds, scheme, lookup), contact, region)
    == logged_changes(beds, contact, region, scheme, lookup)
  decreases beds.size

  if beds.size >= 1 {
    spec lower = beds[..beds.size - 1]
    spec bed = beds[beds.size - 1]
    stacked_changes(lower, contact, region, scheme, lookup)
    one_more_bed(lower, bed, contact, region, scheme, lookup)
    follows_highest_layer(lower, bed, contact, region, scheme, lookup)
  }
}

proof fn layers_are_recovered(beds: [Bed], scheme: [Text], lookup: readonly fn(Str) -> Meaning) {
  claim layers_of(beds, scheme, lookup) == recovered(beds, scheme, lookup)
  decreases beds.size

  if beds.size >= 1 { layers_are_recovered(beds[..beds.size - 1], scheme, lookup) }
}

proof fn layers_are_stacked(beds: [Bed], scheme: [Text], lookup: readonly fn(Str) -> Meaning) {
  require is_stacked(beds)

  claim is_column(layers_of(beds, scheme, lookup))
  claim every layer in layers_of(beds, scheme, lookup) { layer.top >= beds[beds.size - 1].top }
  decreases beds.size

  if beds.size >= 1 { layers_are_stacked(beds[..beds.size - 1], scheme, lookup) }
}
