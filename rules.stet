// The rules that the claims of both kinds of analysis name. None of this is built.

part of facies

// Whether a study should be accepted.
spec fn is_sound_study(wells: [Well], scheme: [Text], lookup: readonly fn(Str) -> Meaning) -> Bool {
  has_no_repeats(scheme)
    and namesakes.never_overlap(wells)
    and every well in wells { logs.is_sound(well, scheme, lookup) }
}

// Whether a refusal names a problem that's really there.
spec fn is_problem_in(
  problem: BadLog,
  wells: [Well],
  scheme: [Text],
  lookup: readonly fn(Str) -> Meaning,
) -> Bool {
  namesakes.is_problem_of(problem, wells)
    or any well in wells { logs.is_problem_of(problem, well, scheme, lookup) }
}

// Whether no core is counted twice, however a well's log is split up or repeated. This goes by
// depths and not by pairs of beds, so that it shares no mistake with is_sound_study.
spec fn logs_each_depth_once(wells: [Well]) -> Bool {
  every name: Text, depth: Depth { times_logged(depth, name, wells) <= 1 }
}

// The number of beds that cover a depth, in all of the wells of one name.
spec fn times_logged(depth: Depth, name: Text, wells: [Well]) -> Int {
  wells.sum(well => {
    if well.name == name { well.beds.count(bed => bed.top <= depth < bed.base) } else { 0 }
  })
}

spec fn has_no_repeats(scheme: [Text]) -> Bool {
  every at, name in scheme {
    every earlier in 0..at { scheme[earlier] != name }
  }
}

// Four rules say what's counted. Two give the exact counts. The other two name the harm, which is a
// transition that the core doesn't show.
//
//                      With any minimum       With a minimum of zero
//   The exact counts   counts_thick_beds      counts_every_bed
//   The harm           rests_on_thick_beds    rests_on_logged_beds
//
// None stands in for another, so don't merge them. Those on the right never ask what's thin, and
// those below count nothing and go by depths or by names, so they'd catch different slips.

// Whether an analysis counts the changes between the beds that are thick enough, each in its own
// cell, and nothing else, and says how many beds were too thin.
spec fn counts_thick_beds(
  analysis: Analysis,
  gaps: Gaps,
  wells: [Well],
  scheme: [Text],
  lookup: readonly fn(Str) -> Meaning,
  minimum: Depth,
) -> Bool {
  analysis.beds_left_out == thin_beds(wells, scheme, lookup, minimum)
    and analysis.total
      == thick_changes(wells, :touching, :whole, scheme, lookup, minimum) + analysis.across_gaps
    and analysis.across_gaps == gaps.counted(
      :across_gap,
      thick_changes(wells, :across_gap, :whole, scheme, lookup, minimum),
    )
    and every from, row in analysis.observed {
      every to, count in row {
        touching = thick_changes(wells, :touching, :cell(from, to), scheme, lookup, minimum)
        across = thick_changes(wells, :across_gap, :cell(from, to), scheme, lookup, minimum)
        count == touching + gaps.counted(:across_gap, across)
      }
    }
}

// The number of recovered beds that are thinner than the minimum.
spec fn thin_beds(
  wells: [Well],
  scheme: [Text],
  lookup: readonly fn(Str) -> Meaning,
  minimum: Depth,
) -> Int {
  wells.sum(well => thin.thin_count(logs.recovered(well.beds, scheme, lookup), minimum))
}

// The number of changes of facies that have this contact, between the beds that are thick enough.
spec fn thick_changes(
  wells: [Well],
  contact: Contact,
  region: Region,
  scheme: [Text],
  lookup: readonly fn(Str) -> Meaning,
  minimum: Depth,
) -> Int {
  wells.sum(
    well => thin.changes(logs.recovered(well.beds, scheme, lookup), minimum, contact, region)
  )
}

// Whether an analysis leaves no bed out, and counts the changes between the beds as they were
// logged, each in its own cell, and nothing else.
spec fn counts_every_bed(
  analysis: Analysis,
  gaps: Gaps,
  wells: [Well],
  scheme: [Text],
  lookup: readonly fn(Str) -> Meaning,
) -> Bool {
  analysis.beds_left_out == 0
    and analysis.total
      == changes_as_logged(wells, :touching, :whole, scheme, lookup) + analysis.across_gaps
    and analysis.across_gaps
      == gaps.counted(:across_gap, changes_as_logged(wells, :across_gap, :whole, scheme, lookup))
    and every from, row in analysis.observed {
      every to, count in row {
        touching = changes_as_logged(wells, :touching, :cell(from, to), scheme, lookup)
        across = changes_as_logged(wells, :across_gap, :cell(from, to), scheme, lookup)
        count == touching + gaps.counted(:across_gap, across)
      }
    }
}

// The number of changes of facies that have this contact, between the beds as they were logged.
spec fn changes_as_logged(
  wells: [Well],
  contact: Contact,
  region: Region,
  scheme: [Text],
  lookup: readonly fn(Str) -> Meaning,
) -> Int {
  wells.sum(well => logs.logged_changes(well.beds, contact, region, scheme, lookup))
}

// Whether a well's changes, with a minimum of zero, are those between its beds as they were logged.
// The pipeline claims this of each well, which takes counts_thick_beds to counts_every_bed.
spec fn is_as_logged(well: Well, scheme: [Text], lookup: readonly fn(Str) -> Meaning) -> Bool {
  layers = logs.recovered(well.beds, scheme, lookup)
  every contact: Contact, region: Region {
    thin.changes(layers, 0, contact, region)
      == logs.logged_changes(well.beds, contact, region, scheme, lookup)
  }
}

// Whether each transition goes upward in one well, from a thick bed to a thick bed. Unless gaps are
// bridged, every depth between them was recovered.
spec fn rests_on_thick_beds(
  observed: [List<Int>],
  gaps: Gaps,
  wells: [Well],
  scheme: [Text],
  lookup: readonly fn(Str) -> Meaning,
  minimum: Depth,
) -> Bool {
  every from, row in observed {
    every to, count in row {
      count == 0 or any well in wells {
        thin.shows_succession(logs.recovered(well.beds, scheme, lookup), minimum, gaps, from, to)
      }
    }
  }
}

// Whether each transition goes upward in one well, between two beds whose codes map to the names of
// its row and its column. Unless gaps are bridged, those beds touch, so someone could have seen it.
spec fn rests_on_logged_beds(
  observed: [List<Int>],
  gaps: Gaps,
  wells: [Well],
  scheme: [Text],
  lookup: readonly fn(Str) -> Meaning,
) -> Bool {
  observed.size == scheme.size and every from, row in observed {
    row.size == scheme.size and every to, count in row {
      count == 0 or any well in wells {
        has_beds_in_order(well, gaps, scheme[from], scheme[to], lookup)
      }
    }
  }
}

spec fn has_beds_in_order(
  well: Well,
  gaps: Gaps,
  from: Str,
  to: Str,
  lookup: readonly fn(Str) -> Meaning,
) -> Bool {
  any below in well.beds {
    any above in well.beds {
      (above.base == below.top or (gaps is :bridged and above.base < below.top))
        and lookup(below.code) is :facies(lower)
        and lower == from
        and lookup(above.code) is :facies(upper)
        and upper == to
    }
  }
}
