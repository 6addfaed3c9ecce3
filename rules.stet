// The rules that the claims of both kinds of analysis name. None of this is built.

part of facies

spec fn is_sound_study(wells: [Well], scheme: [Text], lookup: readonly fn(Str) -> Meaning) -> Bool {
  has_no_repeats(scheme)
    and namesakes.are_apart(wells)
    and every well in wells { logs.is_sound(well, scheme, lookup) }
}

spec fn is_problem_in(
  problem: BadLog,
  wells: [Well],
  scheme: [Text],
  lookup: readonly fn(Str) -> Meaning,
) -> Bool {
  namesakes.is_problem_of(problem, wells)
    or any well in wells { logs.is_problem_of(problem, well, scheme, lookup) }
}

// This goes by depths and not by pairs of beds, so that it shares no mistake with is_sound_study.
spec fn logs_each_depth_once(wells: [Well]) -> Bool {
  every name: Text, depth: Depth { times_logged(depth, name, wells) <= 1 }
}

// The number of beds that cover a depth, in all of the wells of one name.
spec fn times_logged(depth: Depth, name: Text, wells: [Well]) -> Int {
  wells.sum(well => {
    if well.name == name { well.beds.count(bed => bed.top <= depth < bed.base) } else { 0 }
  })
}

spec fn has_no_repeats(scheme: [Text]) -> Bool {
  every at, name in scheme {
    every earlier in 0..at { scheme[earlier] != name }
  }
}

// Whether an analysis counts the changes between the beds that are thick enough, each in its own
// cell, and nothing else, and says how many beds were too thin.
spec fn counts_thick_beds(
  analysis: Analysis,
  gaps: Gaps,
  wells: [Well],
  scheme: [Text],
  lookup: readonly fn(Str) -> Meaning,
  minimum: Depth,
) -> Bool {
  analysis.beds_left_out == thin_beds(wells, scheme, lookup, minimum)
    and analysis.total
      == thick_changes(wells, :touching, :whole, scheme, lookup, minimum) + analysis.across_gaps
    and analysis.across_gaps == gaps.counted(
      :across_gap,
      thick_changes(wells, :across_gap, :whole, scheme, lookup, minimum),
    )
    and every from, row in analysis.observed {
      every to, count in row {
        touching = thick_changes(wells, :touching, :cell(from, to), scheme, lookup, minimum)
        across = thick_changes(wells, :across_gap, :cell(from, to), scheme, lookup, minimum)
        count == touching + gaps.counted(:across_gap, across)
      }
    }
}

// The number of recovered beds that are thinner than the minimum.
spec fn thin_beds(
  wells: [Well],
  scheme: [Text],
  lookup: readonly fn(Str) -> Meaning,
  minimum: Depth,
) -> Int {
  wells.sum(well => thin.thin_count(logs.recovered(well.beds, scheme, lookup), minimum))
}

// The number of changes of facies between the other beds, that have this contact.
spec fn thick_changes(
  wells: [Well],
  contact: Contact,
  region: Region,
  scheme: [Text],
  lookup: readonly fn(Str) -> Meaning,
  minimum: Depth,
) -> Int {
  wells.sum(
    well => thin.changes(logs.recovered(well.beds, scheme, lookup), minimum, contact, region)
  )
}

// The number of changes of facies between the beds as they were logged, that have this contact.
spec fn changes(
  wells: [Well],
  contact: Contact,
  region: Region,
  scheme: [Text],
  lookup: readonly fn(Str) -> Meaning,
) -> Int {
  wells.sum(well => logs.logged_changes(well.beds, contact, region, scheme, lookup))
}

// Whether each cell counts its own changes within recovered stretches, and nothing else.
spec fn has_only_changes(
  observed: [List<Int>],
  wells: [Well],
  scheme: [Text],
  lookup: readonly fn(Str) -> Meaning,
) -> Bool {
  every from, row in observed {
    every to, count in row {
      count == changes(wells, :touching, :cell(from, to), scheme, lookup)
    }
  }
}

// Whether each cell counts its own changes, within stretches and across gaps, and nothing else.
spec fn has_gap_changes_too(
  observed: [List<Int>],
  wells: [Well],
  scheme: [Text],
  lookup: readonly fn(Str) -> Meaning,
) -> Bool {
  every from, row in observed {
    every to, count in row {
      count
        == changes(wells, :touching, :cell(from, to), scheme, lookup)
          + changes(wells, :across_gap, :cell(from, to), scheme, lookup)
    }
  }
}

spec fn shows_contact(well: Well, from: Str, to: Str, lookup: readonly fn(Str) -> Meaning) -> Bool {
  any below in well.beds {
    any above in well.beds {
      below.top == above.base
        and lookup(below.code) is :facies(lower)
        and lower == from
        and lookup(above.code) is :facies(upper)
        and upper == to
    }
  }
}

// Whether a bed of one facies lies anywhere above a bed of the other.
spec fn shows_order(well: Well, from: Str, to: Str, lookup: readonly fn(Str) -> Meaning) -> Bool {
  any below in well.beds {
    any above in well.beds {
      above.base <= below.top
        and lookup(below.code) is :facies(lower)
        and lower == from
        and lookup(above.code) is :facies(upper)
        and upper == to
    }
  }
}

// Whether a well's changes, with a minimum of zero, are those between its beds as they were logged.
spec fn is_as_logged(well: Well, scheme: [Text], lookup: readonly fn(Str) -> Meaning) -> Bool {
  layers = logs.recovered(well.beds, scheme, lookup)
  every contact: Contact, region: Region {
    thin.changes(layers, 0, contact, region)
      == logs.logged_changes(well.beds, contact, region, scheme, lookup)
  }
}
