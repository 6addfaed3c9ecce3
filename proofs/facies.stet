// Finds the pair of beds behind a count.

part of facies

proof fn changes_are_contacts(wells: [Well], scheme: [Text], lookup: readonly fn(Str) -> Meaning) {
  claim every from in 0..scheme.size {
    every to in 0..scheme.size {
      changes(wells, :cell(from, to), scheme, lookup) == 0
        or any well in wells { shows_contact(well, scheme[from], scheme[to], lookup) }
    }
  } by {
    a_change_is_a_contact(wells, from, to, scheme, lookup)
  }
}

proof fn a_change_is_a_contact(
  wells: [Well],
  from: Int,
  to: Int,
  scheme: [Text],
  lookup: readonly fn(Str) -> Meaning,
) {
  require 0 <= from < scheme.size, 0 <= to < scheme.size

  claim changes(wells, :cell(from, to), scheme, lookup) == 0
    or any well in wells { shows_contact(well, scheme[from], scheme[to], lookup) }

  prove every well in wells {
    shows_contact(well, scheme[from], scheme[to], lookup)
      or logs.logged_changes(well.beds, :cell(from, to), scheme, lookup) == 0
  }
}

proof fn changes_go_upward(wells: [Well], scheme: [Text], lookup: readonly fn(Str) -> Meaning) {
  claim every from in 0..scheme.size {
    every to in 0..scheme.size {
      changes(wells, :cell(from, to), scheme, lookup)
            + gap_changes(wells, :cell(from, to), scheme, lookup)
          == 0
        or any well in wells { shows_order(well, scheme[from], scheme[to], lookup) }
    }
  } by {
    a_change_goes_upward(wells, from, to, scheme, lookup)
  }
}

proof fn a_change_goes_upward(
  wells: [Well],
  from: Int,
  to: Int,
  scheme: [Text],
  lookup: readonly fn(Str) -> Meaning,
) {
  require 0 <= from < scheme.size, 0 <= to < scheme.size

  claim changes(wells, :cell(from, to), scheme, lookup)
        + gap_changes(wells, :cell(from, to), scheme, lookup)
      == 0
    or any well in wells { shows_order(well, scheme[from], scheme[to], lookup) }

  prove every well in wells {
    shows_order(well, scheme[from], scheme[to], lookup)
      or logs.logged_changes(well.beds, :cell(from, to), scheme, lookup) == 0
  }

  prove every well in wells {
    shows_order(well, scheme[from], scheme[to], lookup)
      or logs.logged_gap_changes(well.beds, :cell(from, to), scheme, lookup) == 0
  }
}

proof fn zero_changes_nothing(wells: [Well], scheme: [Text], lookup: readonly fn(Str) -> Meaning) {
  claim if every well in wells { is_as_logged(well, scheme, lookup) } {
    every region: Region {
      thick_changes(wells, false, region, scheme, lookup, 0)
          == changes(wells, region, scheme, lookup)
        and thick_changes(wells, true, region, scheme, lookup, 0)
          == gap_changes(wells, region, scheme, lookup)
    }
  }
}

proof fn changes_are_successions(
  wells: [Well],
  scheme: [Text],
  lookup: readonly fn(Str) -> Meaning,
  minimum: Depth,
  spans_gap: Bool,
) {
  claim every from in 0..scheme.size {
    every to in 0..scheme.size {
      not is_sound_study(wells, scheme, lookup)
        or thick_changes(wells, spans_gap, :cell(from, to), scheme, lookup, minimum) == 0
        or any well in wells {
          thin.shows_succession(
            logs.recovered(well.beds, scheme, lookup),
            minimum,
            spans_gap,
            from,
            to,
          )
        }
    }
  } by {
    if is_sound_study(wells, scheme, lookup) {
      a_change_is_in_a_well(wells, from, to, scheme, lookup, minimum, spans_gap)
    }
  }
}

proof fn a_change_is_in_a_well(
  wells: [Well],
  from: Int,
  to: Int,
  scheme: [Text],
  lookup: readonly fn(Str) -> Meaning,
  minimum: Depth,
  spans_gap: Bool,
) {
  require is_sound_study(wells, scheme, lookup)

  claim thick_changes(wells, spans_gap, :cell(from, to), scheme, lookup, minimum) == 0
    or any well in wells {
      thin.shows_succession(logs.recovered(well.beds, scheme, lookup), minimum, spans_gap, from, to)
    }

  prove every well in wells {
    thin.changes(logs.recovered(well.beds, scheme, lookup), minimum, spans_gap, :cell(from, to))
        == 0
      or thin.shows_succession(
        logs.recovered(well.beds, scheme, lookup),
        minimum,
        spans_gap,
        from,
        to,
      )
  } by {
    thin.a_change_is_a_succession(
      logs.recovered(well.beds, scheme, lookup),
      minimum,
      spans_gap,
      from,
      to,
    )
  }
}

proof fn sound_studies_log_once(
  wells: [Well],
  scheme: [Text],
  lookup: readonly fn(Str) -> Meaning,
) {
  claim if is_sound_study(wells, scheme, lookup) { logs_each_depth_once(wells) }
}
