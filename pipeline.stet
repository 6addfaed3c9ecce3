// The steps that both kinds of analysis share, from the logs to their transitions.

part of facies

// This has to stay private, or an importer could bridge gaps in spite of a ban.
fn analyze_with(
  gaps: Gaps,
  wells: [Well],
  scheme: [Text],
  lookup: readonly fn(Str) -> Meaning,
  minimum: Depth,
) -> Analysis {
  claim succeeds == is_sound_study(wells, scheme, lookup)
  claim if fails RepeatedFacies(repeated) { scheme.count_of(repeated.name) > 1 }
  claim if fails BadLog(problem) { is_problem_in(problem, wells, scheme, lookup) }

  claim if succeeds { result.facies == scheme }
  claim if succeeds {
    counts_thick_beds(result, gaps, wells, scheme, lookup, minimum)
  }

  claim if succeeds and minimum == 0 {
    result.beds_left_out == 0 and every well in wells { is_as_logged(well, scheme, lookup) }
  }

  check_scheme(scheme)
  var found = List<chain.Transition>(), left_out = thin.Tally()
  for at, well in wells {
    invariant every contact: Contact, region: Region {
      chain.count_in(found, contact, region) == gaps.counted(
        contact,
        thick_changes(wells[..at], contact, region, scheme, lookup, minimum),
      )
    }

    invariant left_out.size == thin_beds(wells[..at], scheme, lookup, minimum)
    invariant if minimum == 0 {
      left_out.size == 0 and every done in wells[..at] { is_as_logged(done, scheme, lookup) }
    }

    found.append(well_transitions(gaps, well, scheme, lookup, minimum, edit left_out))
  }

  namesakes.check(wells)
  summarize(found, scheme, left_out.size)
}

// The whole log is checked before any bed is left out.
fn well_transitions(
  gaps: Gaps,
  well: Well,
  scheme: [Text],
  lookup: readonly fn(Str) -> Meaning,
  minimum: Depth,
  edit left_out: thin.Tally,
) -> List<chain.Transition> {
  spec layers = logs.recovered(well.beds, scheme, lookup)

  claim succeeds == logs.is_sound(well, scheme, lookup)
  claim if fails BadLog(problem) { logs.is_problem_of(problem, well, scheme, lookup) }
  claim if succeeds {
    every step in result {
      step.from != step.to and step.from < scheme.size and step.to < scheme.size
    }
  }

  claim if succeeds {
    every contact: Contact, region: Region {
      chain.count_in(result, contact, region)
        == gaps.counted(contact, thin.changes(layers, minimum, contact, region))
    }
  }

  claim if succeeds {
    left_out.size == (old left_out).size + thin.thin_count(layers, minimum)
  }

  claim if succeeds and minimum == 0 {
    left_out.size == (old left_out).size and is_as_logged(well, scheme, lookup)
  }

  column = logs.read_column(well, scheme, lookup)
  proof thin.remaining_is_right(column, layers, minimum)
  proof thin.no_facies_is_added(column, column.size, minimum, scheme.size)

  // This is why a minimum of zero counts the beds as they were logged.
  proof thin.nothing_goes_at_zero(column, column.size)
  chain.transitions(thin.leave_out(column, minimum, edit left_out), gaps)
}

fn check_scheme(scheme: [Text]) {
  claim succeeds == has_no_repeats(scheme)
  claim if fails RepeatedFacies(repeated) { scheme.count_of(repeated.name) > 1 }

  for at, name in scheme {
    if scheme[..at].has(name) { fail RepeatedFacies { name } }
  }
}
