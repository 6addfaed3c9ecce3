// Checks that wells of one name don't log any depth twice between them.

import ./logs { BadLog, Bed, Depth, Well }

// A bed's depths, with the positions of its well and of the bed. It's cheaper to sort than a Bed.
data Span { top: Depth, base: Depth, well: Size, bed: Size }

// Refuses a bed that overlaps one in another well of its name, since those would both be counted.
pub fn check(wells: [Well]) {
  proved require every well in wells { logs.have_sound_depths(well.beds) }

  claim succeeds == never_overlap(wells)
  claim if fails BadLog(problem) { is_problem_of(problem, wells) }

  places = List.filled_by(wells.size, at => Size(at))
  for name, group in places.group_by(at => wells[at].name[..]) {
    if group.size > 1 { check_group(wells, name, group) }
  }
}

// The group is the positions of the wells that have this name. Each well's own beds are apart, so
// two that overlap are from different wells.
fn check_group(wells: [Well], name: Str, group: [Size]) {
  proved require every well in wells { logs.have_sound_depths(well.beds) }
  proved require every at, place in group {
    place < wells.size
      and wells[place].name == name
      and every earlier in 0..at { group[earlier] != place }
  }

  claim if succeeds {
    every a in group {
      every b in group { a == b or share_no_depth(wells[a], wells[b]) }
    }
  }

  claim if fails BadLog(problem) { is_problem_of(problem, wells) }

  var spans = spans_of(wells, group)
  spans.sort_by_int(span => span.top.units)
  for at in 1..spans.size {
    (upper, lower) = (spans[at - 1], spans[at])
    if upper.base > lower.top {
      other = wells[lower.well].beds[lower.bed]
      fail BadLog { well: name, bed: wells[upper.well].beds[upper.bed], reason: :overlaps(other) }
    }
  }
}

// Returns one span for each bed of the group's wells, lost core included.
fn spans_of(wells: [Well], group: [Size]) -> List<Span> {
  proved require every at, place in group {
    place < wells.size and every earlier in 0..at { group[earlier] != place }
  }

  claim every span in result { group.has(span.well) and is_span_of(span, wells) }
  claim every well in group {
    every bed in 0..wells[well].beds.size {
      any span in result { span.well == well and span.bed == bed }
    }
  }

  claim has_no_bed_twice(result)

  var spans = List<Span>()
  for done, well in group {
    invariant has_no_bed_twice(spans) and every span in spans { group[..done].has(span.well) }

    for at, bed in wells[well].beds {
      spans.push(Span { top: bed.top, base: bed.base, well, bed: at })
    }
  }

  spans
}

spec fn has_no_bed_twice(spans: [Span]) -> Bool {
  every at, span in spans {
    every earlier in 0..at {
      spans[earlier].well != span.well or spans[earlier].bed != span.bed
    }
  }
}

spec fn is_span_of(span: Span, wells: [Well]) -> Bool {
  span.well < wells.size
    and span.bed < wells[span.well].beds.size
    and span.top == wells[span.well].beds[span.bed].top
    and span.base == wells[span.well].beds[span.bed].base
}

// Whether no bed of one well overlaps a bed of another that has the same name.
pub spec fn never_overlap(wells: [Well]) -> Bool {
  every i, a in wells {
    every j, b in wells { i == j or a.name != b.name or share_no_depth(a, b) }
  }
}

spec fn share_no_depth(a: Well, b: Well) -> Bool {
  every one in a.beds {
    every other in b.beds { not logs.share_depths(one, other) }
  }
}

// Whether a refusal names two beds that overlap, each from a different well of the name it gives.
pub spec fn is_problem_of(problem: BadLog, wells: [Well]) -> Bool {
  problem.reason is :overlaps(other)
    and logs.share_depths(problem.bed, other)
    and any i, a in wells {
      any j, b in wells {
        i != j
          and a.name == problem.well
          and b.name == problem.well
          and a.beds.has(problem.bed)
          and b.beds.has(other)
      }
    }
}
