// Finds the pair of beds behind a count.

part of facies

proof fn changes_are_contacts(wells: [Well], scheme: [Text], lookup: readonly fn(Str) -> Meaning) {
  claim every from in 0..scheme.size {
    every to in 0..scheme.size {
      changes(wells, :touching, :cell(from, to), scheme, lookup) == 0
        or any well in wells { shows_contact(well, scheme[from], scheme[to], lookup) }
    }
  } by {
    a_change_is_a_contact(wells, from, to, scheme, lookup)
  }
}

proof fn a_change_is_a_contact(
  wells: [Well],
  from: Int,
  to: Int,
  scheme: [Text],
  lookup: readonly fn(Str) -> Meaning,
) {
  require 0 <= from < scheme.size, 0 <= to < scheme.size

  claim changes(wells, :touching, :cell(from, to), scheme, lookup) == 0
    or any well in wells { shows_contact(well, scheme[from], scheme[to], lookup) }

  prove every well in wells {
    shows_contact(well, scheme[from], scheme[to], lookup)
      or logs.logged_changes(well.beds, :touching, :cell(from, to), scheme, lookup) == 0
  }
}

proof fn changes_go_upward(wells: [Well], scheme: [Text], lookup: readonly fn(Str) -> Meaning) {
  claim every from in 0..scheme.size {
    every to in 0..scheme.size {
      changes(wells, :touching, :cell(from, to), scheme, lookup)
            + changes(wells, :across_gap, :cell(from, to), scheme, lookup)
          == 0
        or any well in wells { shows_order(well, scheme[from], scheme[to], lookup) }
    }
  } by {
    a_change_goes_upward(wells, from, to, scheme, lookup)
  }
}

proof fn a_change_goes_upward(
  wells: [Well],
  from: Int,
  to: Int,
  scheme: [Text],
  lookup: readonly fn(Str) -> Meaning,
) {
  require 0 <= from < scheme.size, 0 <= to < scheme.size

  claim changes(wells, :touching, :cell(from, to), scheme, lookup)
        + changes(wells, :across_gap, :cell(from, to), scheme, lookup)
      == 0
    or any well in wells { shows_order(well, scheme[from], scheme[to], lookup) }

  prove every well in wells {
    shows_order(well, scheme[from], scheme[to], lookup)
      or logs.logged_changes(well.beds, :touching, :cell(from, to), scheme, lookup) == 0
  }

  prove every well in wells {
    shows_order(well, scheme[from], scheme[to], lookup)
      or logs.logged_changes(well.beds, :across_gap, :cell(from, to), scheme, lookup) == 0
  }
}

proof fn zero_changes_nothing(wells: [Well], scheme: [Text], lookup: readonly fn(Str) -> Meaning) {
  claim if every well in wells { is_as_logged(well, scheme, lookup) } {
    every contact: Contact, region: Region {
      thick_changes(wells, contact, region, scheme, lookup, 0)
        == changes(wells, contact, region, scheme, lookup)
    }
  }
}

proof fn changes_are_successions(
  wells: [Well],
  scheme: [Text],
  lookup: readonly fn(Str) -> Meaning,
  minimum: Depth,
  gaps: Gaps,
) {
  claim every from in 0..scheme.size {
    every to in 0..scheme.size {
      not is_sound_study(wells, scheme, lookup)
        or thick_changes(wells, :touching, :cell(from, to), scheme, lookup, minimum) + gaps.counted(
          :across_gap,
          thick_changes(wells, :across_gap, :cell(from, to), scheme, lookup, minimum),
        ) == 0
        or any well in wells {
          thin.shows_succession(logs.recovered(well.beds, scheme, lookup), minimum, gaps, from, to)
        }
    }
  } by {
    if is_sound_study(wells, scheme, lookup) {
      a_change_is_in_a_well(wells, from, to, scheme, lookup, minimum, gaps, :touching)
      a_change_is_in_a_well(wells, from, to, scheme, lookup, minimum, gaps, :across_gap)
    }
  }
}

proof fn a_change_is_in_a_well(
  wells: [Well],
  from: Int,
  to: Int,
  scheme: [Text],
  lookup: readonly fn(Str) -> Meaning,
  minimum: Depth,
  gaps: Gaps,
  contact: Contact,
) {
  require is_sound_study(wells, scheme, lookup)

  claim gaps.counted(
    contact,
    thick_changes(wells, contact, :cell(from, to), scheme, lookup, minimum),
  ) == 0
    or any well in wells {
      thin.shows_succession(logs.recovered(well.beds, scheme, lookup), minimum, gaps, from, to)
    }

  prove every well in wells {
    layers = logs.recovered(well.beds, scheme, lookup)
    gaps.counted(contact, thin.changes(layers, minimum, contact, :cell(from, to))) == 0
      or thin.shows_succession(layers, minimum, gaps, from, to)
  } by {
    thin.a_change_is_a_succession(
      logs.recovered(well.beds, scheme, lookup),
      minimum,
      gaps,
      from,
      to,
    )
  }
}

proof fn sound_studies_log_once(
  wells: [Well],
  scheme: [Text],
  lookup: readonly fn(Str) -> Meaning,
) {
  claim if is_sound_study(wells, scheme, lookup) { logs_each_depth_once(wells) }
}
