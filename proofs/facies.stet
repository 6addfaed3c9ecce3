// Derives the other rules in rules.stet from those that the pipeline claims.

part of facies

proof fn other_rules_follow(
  gaps: Gaps,
  wells: [Well],
  scheme: [Text],
  lookup: readonly fn(Str) -> Meaning,
  minimum: Depth,
) {
  claim if is_sound_study(wells, scheme, lookup) { logs_each_depth_once(wells) }

  // A minimum of zero changes nothing.
  claim if every well in wells { is_as_logged(well, scheme, lookup) } {
    every contact: Contact, region: Region {
      thick_changes(wells, contact, region, scheme, lookup, 0)
        == changes_as_logged(wells, contact, region, scheme, lookup)
    }
  }

  claim every from in 0..scheme.size {
    every to in 0..scheme.size {
      touching = changes_as_logged(wells, :touching, :cell(from, to), scheme, lookup)
      across = changes_as_logged(wells, :across_gap, :cell(from, to), scheme, lookup)
      touching + gaps.counted(:across_gap, across) == 0 or any well in wells {
        has_beds_in_order(well, gaps, scheme[from], scheme[to], lookup)
      }
    }
  } by {
    a_change_has_logged_beds(wells, from, to, scheme, lookup, gaps, :touching)
    a_change_has_logged_beds(wells, from, to, scheme, lookup, gaps, :across_gap)
  }

  claim every from in 0..scheme.size {
    every to in 0..scheme.size {
      touching = thick_changes(wells, :touching, :cell(from, to), scheme, lookup, minimum)
      across = thick_changes(wells, :across_gap, :cell(from, to), scheme, lookup, minimum)
      not is_sound_study(wells, scheme, lookup)
        or touching + gaps.counted(:across_gap, across) == 0
        or any well in wells {
          thin.shows_succession(logs.recovered(well.beds, scheme, lookup), minimum, gaps, from, to)
        }
    }
  } by {
    if is_sound_study(wells, scheme, lookup) {
      a_change_has_thick_beds(wells, from, to, scheme, lookup, minimum, gaps, :touching)
      a_change_has_thick_beds(wells, from, to, scheme, lookup, minimum, gaps, :across_gap)
    }
  }
}

proof fn a_change_has_logged_beds(
  wells: [Well],
  from: Int,
  to: Int,
  scheme: [Text],
  lookup: readonly fn(Str) -> Meaning,
  gaps: Gaps,
  contact: Contact,
) {
  require 0 <= from < scheme.size, 0 <= to < scheme.size

  spec changes = changes_as_logged(wells, contact, :cell(from, to), scheme, lookup)

  claim gaps.counted(contact, changes) == 0 or any well in wells {
    has_beds_in_order(well, gaps, scheme[from], scheme[to], lookup)
  }
}

proof fn a_change_has_thick_beds(
  wells: [Well],
  from: Int,
  to: Int,
  scheme: [Text],
  lookup: readonly fn(Str) -> Meaning,
  minimum: Depth,
  gaps: Gaps,
  contact: Contact,
) {
  require is_sound_study(wells, scheme, lookup)

  spec changes = thick_changes(wells, contact, :cell(from, to), scheme, lookup, minimum)

  claim gaps.counted(contact, changes) == 0 or any well in wells {
    thin.shows_succession(logs.recovered(well.beds, scheme, lookup), minimum, gaps, from, to)
  }

  prove every well in wells {
    layers = logs.recovered(well.beds, scheme, lookup)
    gaps.counted(contact, thin.changes(layers, minimum, contact, :cell(from, to))) == 0
      or thin.shows_succession(layers, minimum, gaps, from, to)
  } by {
    thin.a_change_is_a_succession(
      logs.recovered(well.beds, scheme, lookup),
      minimum,
      gaps,
      from,
      to,
    )
  }
}
