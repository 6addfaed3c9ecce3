// The rules that the claims of both kinds of analysis name. None of this is built.

part of facies

spec fn is_sound_study(wells: [Well], scheme: [Text], lookup: readonly fn(Str) -> Meaning) -> Bool {
  has_no_repeats(scheme)
    and namesakes.are_apart(wells)
    and every well in wells { logs.is_sound(well, scheme, lookup) }
}

spec fn is_problem_in(
  problem: BadLog,
  wells: [Well],
  scheme: [Text],
  lookup: readonly fn(Str) -> Meaning,
) -> Bool {
  namesakes.is_problem_of(problem, wells)
    or any well in wells { logs.is_problem_of(problem, well, scheme, lookup) }
}

// This goes by depths and not by pairs of beds, so that it shares no mistake with is_sound_study.
spec fn logs_each_depth_once(wells: [Well]) -> Bool {
  every name: Text, depth: Depth { times_logged(depth, name, wells) <= 1 }
}

// The number of beds that cover a depth, in all of the wells of one name.
spec fn times_logged(depth: Depth, name: Text, wells: [Well]) -> Int {
  wells.sum(well => {
    if well.name == name { well.beds.count(bed => bed.top <= depth < bed.base) } else { 0 }
  })
}

spec fn has_no_repeats(scheme: [Text]) -> Bool {
  every at, name in scheme {
    every earlier in 0..at { scheme[earlier] != name }
  }
}

// Whether an analysis counts the changes between the beds that are thick enough, each in its own
// cell, and nothing else, and says how many beds were too thin.
spec fn counts_thick_beds(
  analysis: Analysis,
  gaps: chain.Gaps,
  wells: [Well],
  scheme: [Text],
  lookup: readonly fn(Str) -> Meaning,
  minimum: Depth,
) -> Bool {
  analysis.beds_left_out == thin_beds(wells, scheme, lookup, minimum)
    and analysis.total
      == thick_changes(wells, false, :whole, scheme, lookup, minimum) + analysis.across_gaps
    and analysis.across_gaps
      == (if gaps is :bridged {
        thick_changes(wells, true, :whole, scheme, lookup, minimum)
      } else {
        0
      })
    and every from, row in analysis.observed {
      every to, count in row {
        count
          == thick_changes(wells, false, :cell(from, to), scheme, lookup, minimum)
            + if gaps is :bridged {
              thick_changes(wells, true, :cell(from, to), scheme, lookup, minimum)
            } else {
              0
            }
      }
    }
}

// The number of recovered beds that are thinner than the minimum.
spec fn thin_beds(
  wells: [Well],
  scheme: [Text],
  lookup: readonly fn(Str) -> Meaning,
  minimum: Depth,
) -> Int {
  wells.sum(well => thin.thin_count(logs.recovered(well.beds, scheme, lookup), minimum))
}

// The number of changes of facies between the other beds, either across lost core or not.
spec fn thick_changes(
  wells: [Well],
  spans_gap: Bool,
  region: Region,
  scheme: [Text],
  lookup: readonly fn(Str) -> Meaning,
  minimum: Depth,
) -> Int {
  wells.sum(
    well => thin.changes(logs.recovered(well.beds, scheme, lookup), minimum, spans_gap, region)
  )
}

// The number of changes of facies within the wells' recovered stretches.
spec fn changes(
  wells: [Well],
  region: Region,
  scheme: [Text],
  lookup: readonly fn(Str) -> Meaning,
) -> Int {
  wells.sum(well => logs.logged_changes(well.beds, region, scheme, lookup))
}

// Whether each cell counts its own changes within recovered stretches, and nothing else.
spec fn has_only_changes(
  observed: [List<Int>],
  wells: [Well],
  scheme: [Text],
  lookup: readonly fn(Str) -> Meaning,
) -> Bool {
  every from, row in observed {
    every to, count in row { count == changes(wells, :cell(from, to), scheme, lookup) }
  }
}

// The number of changes of facies across the wells' lost core.
spec fn gap_changes(
  wells: [Well],
  region: Region,
  scheme: [Text],
  lookup: readonly fn(Str) -> Meaning,
) -> Int {
  wells.sum(well => logs.logged_gap_changes(well.beds, region, scheme, lookup))
}

// Whether each cell counts its own changes, within stretches and across gaps, and nothing else.
spec fn has_gap_changes_too(
  observed: [List<Int>],
  wells: [Well],
  scheme: [Text],
  lookup: readonly fn(Str) -> Meaning,
) -> Bool {
  every from, row in observed {
    every to, count in row {
      count
        == changes(wells, :cell(from, to), scheme, lookup)
          + gap_changes(wells, :cell(from, to), scheme, lookup)
    }
  }
}

spec fn shows_contact(well: Well, from: Str, to: Str, lookup: readonly fn(Str) -> Meaning) -> Bool {
  any below in well.beds {
    any above in well.beds {
      below.top == above.base
        and lookup(below.code) is :facies(lower)
        and lower == from
        and lookup(above.code) is :facies(upper)
        and upper == to
    }
  }
}

// Whether a bed of one facies lies anywhere above a bed of the other.
spec fn shows_order(well: Well, from: Str, to: Str, lookup: readonly fn(Str) -> Meaning) -> Bool {
  any below in well.beds {
    any above in well.beds {
      above.base <= below.top
        and lookup(below.code) is :facies(lower)
        and lower == from
        and lookup(above.code) is :facies(upper)
        and upper == to
    }
  }
}

// Whether a well's changes, with a minimum of zero, are those between its beds as they were logged.
spec fn is_as_logged(well: Well, scheme: [Text], lookup: readonly fn(Str) -> Meaning) -> Bool {
  layers = logs.recovered(well.beds, scheme, lookup)
  every region: Region {
    thin.changes(layers, 0, false, region) == logs.logged_changes(well.beds, region, scheme, lookup)
      and thin.changes(layers, 0, true, region)
        == logs.logged_gap_changes(well.beds, region, scheme, lookup)
  }
}
