// Checks a well's log, and turns it into a column of the study's facies from base to top.

part proofs/logs

import ./lists { max_list_size }
import ./lost_core { Contact }

// A depth below the well's datum, in any unit. It's exact because a float's rounding would open
// gaps between beds that touch.
pub type Depth = Decimal(6)

// An interval as it was logged. Depth grows downward, so its top is less than its base.
pub data Bed { top: Depth, base: Depth, code: Text }

// The beds may be in any order. Wells of one name are cores of one well, so they may not overlap.
pub data Well { name: Text, beds: List<Bed> }

// What a logger's code stands for in the study.
pub type Meaning = facies(Text) | lost_core | unknown

// Why a well's log was refused.
pub data BadLog { well: Text, bed: Bed, reason: Reason }

pub type Reason = no_thickness | overlaps(Bed) | unknown_code | not_in_scheme(Text)

BadLog is Shown {
  fn text(self) -> Text {
    problem = match @reason {
      :no_thickness => "has a base that isn't deeper than its top"
      :overlaps(other) => "overlaps {describe(other)}"
      :unknown_code => "has a code that the lookup doesn't know"
      :not_in_scheme(name) => "maps to \"{name}\", which isn't in the facies scheme"
    }

    "in well {@well}, {describe(@bed)} {problem}"
  }
}

fn describe(bed: Bed) -> Text {
  top = bed.top.text().without_trailing_zeros()
  base = bed.base.text().without_trailing_zeros()
  "bed \"{bed.code}\" from {top} to {base}"
}

// A bed of recovered core. Its facies is a position in the study's scheme.
pub data Layer { top: Depth, base: Depth, facies: Size }

// Returns a well's recovered beds from base to top. Lost core is left as a gap in their depths,
// whether it was logged under a code or not logged at all.
pub fn read_column(well: Well, scheme: [Text], lookup: readonly fn(Str) -> Meaning) -> List<Layer> {
  claim succeeds == is_sound(well, scheme, lookup)
  claim if fails BadLog(problem) { is_problem_of(problem, well, scheme, lookup) }
  claim if succeeds {
    every layer in result { layer.facies < scheme.size }
  }

  claim if succeeds {
    is_column(result) and is_permutation(result, recovered(well.beds, scheme, lookup))
  }

  claim if succeeds {
    every contact: Contact, region: Region {
      column_changes(result, contact, region)
        == logged_changes(well.beds, contact, region, scheme, lookup)
    }
  }

  beds = beds_from_base(well)
  var column = List<Layer>()
  for at, bed in beds {
    invariant column == layers_of(beds[..at], scheme, lookup)

    match lookup(bed.code) {
      :facies(name) => {
        facies = scheme.find(name)
          else fail BadLog { well: well.name, bed, reason: :not_in_scheme(name) }
        column.push(Layer { top: bed.top, base: bed.base, facies })
      }
      :lost_core => {}
      // Taking this for lost core would let a typing slip silently remove two transitions.
      :unknown => fail BadLog { well: well.name, bed, reason: :unknown_code }
    }
  }

  prove every contact: Contact, region: Region {
    column_changes(column, contact, region)
      == logged_changes(well.beds, contact, region, scheme, lookup)
  } by {
    stacked_changes(beds, contact, region, scheme, lookup)
    changes_ignore_order(beds, well.beds, contact, region, scheme, lookup)
  }

  proof layers_are_stacked(beds, scheme, lookup)
  proof layers_are_recovered(beds, scheme, lookup)
  column
}

// Beds that overlap or have no thickness are refused, since they have no one order.
fn beds_from_base(well: Well) -> List<Bed> {
  claim succeeds == have_sound_depths(well.beds)
  claim if fails BadLog(problem) { has_bad_depths(problem, well) }
  claim if succeeds { is_permutation(result, well.beds) and is_stacked(result) }

  if well.beds.first_where(bed => bed.base <= bed.top) is some(bed) {
    fail BadLog { well: well.name, bed, reason: :no_thickness }
  }

  var beds = well.beds.sorted_by(bed => bed.top)
  beds.reverse()
  for at in 1..beds.size {
    if beds[at].base > beds[at - 1].top {
      fail BadLog { well: well.name, bed: beds[at], reason: :overlaps(beds[at - 1]) }
    }
  }

  proof stacked_beds_have_sound_depths(beds, well.beds)
  beds
}

// Whether a log can be read in just one way.
pub spec fn is_sound(well: Well, scheme: [Text], lookup: readonly fn(Str) -> Meaning) -> Bool {
  have_sound_depths(well.beds) and every bed in well.beds {
    match lookup(bed.code) {
      :facies(name) => scheme.has(name)
      :lost_core => true
      :unknown => false
    }
  }
}

// Whether a refusal names this well, one of its beds, and something that's wrong with that bed.
pub spec fn is_problem_of(
  problem: BadLog,
  well: Well,
  scheme: [Text],
  lookup: readonly fn(Str) -> Meaning,
) -> Bool {
  problem.well == well.name and well.beds.has(problem.bed) and match problem.reason {
    :no_thickness | :overlaps(_) => has_bad_depths(problem, well)
    :unknown_code => lookup(problem.bed.code) is :unknown
    :not_in_scheme(name) =>
      lookup(problem.bed.code) is :facies(found) and found == name and not scheme.has(name)
  }
}

spec fn has_bad_depths(problem: BadLog, well: Well) -> Bool {
  bed = problem.bed
  problem.well == well.name and well.beds.has(bed) and match problem.reason {
    :no_thickness => bed.base <= bed.top
    // A bed only overlaps itself if it was logged twice.
    :overlaps(other) => share_depths(bed, other) and well.beds.count_of(other) > Int(other == bed)
    :unknown_code | :not_in_scheme(_) => false
  }
}

// Whether each bed has some thickness, and shares none of it with any bed but itself.
pub spec fn have_sound_depths(beds: [Bed]) -> Bool {
  every bed in beds {
    bed.top < bed.base and beds.count(other => share_depths(bed, other)) == 1
  }
}

pub spec fn share_depths(a: Bed, b: Bed) -> Bool { a.top < b.base and b.top < a.base }

// Whether the beds run from base to top.
spec fn is_stacked(beds: [Bed]) -> Bool {
  every at, bed in beds {
    bed.top < bed.base and every lower in 0..at { bed.base <= beds[lower].top }
  }
}

// The same for layers.
pub spec fn is_column(layers: [Layer]) -> Bool {
  every at, layer in layers {
    layer.top < layer.base and every lower in 0..at { layer.base <= layers[lower].top }
  }
}

// The part of a matrix that a claim is about.
pub type Region = cell(Int, Int) | whole

// Whether going up from one facies to another is a change that belongs in this region.
pub spec fn Region.has_change(self, from: Int, to: Int) -> Bool {
  from != to and match self {
    :cell(row, column) => row == from and column == to
    :whole => true
  }
}

// The number of changes of facies where one recovered bed lies on another with this contact. It
// tries every pair of beds, so it owes nothing to how the code sorts them or finds gaps.
pub spec fn logged_changes(
  beds: [Bed],
  contact: Contact,
  region: Region,
  scheme: [Text],
  lookup: readonly fn(Str) -> Meaning,
) -> Int {
  beds.sum(
    below => beds.count(above => is_change(below, above, beds, contact, region, scheme, lookup))
  )
}

spec fn is_change(
  below: Bed,
  above: Bed,
  beds: [Bed],
  contact: Contact,
  region: Region,
  scheme: [Text],
  lookup: readonly fn(Str) -> Meaning,
) -> Bool {
  has_contact = match contact {
    :touching => below.top == above.base
    :across_gap => above.base < below.top and is_lost(above.base, below.top, beds, scheme, lookup)
  }

  has_contact
    and facies_of(below, scheme, lookup) is some(from)
    and facies_of(above, scheme, lookup) is some(to)
    and region.has_change(from, to)
}

// Whether no core was recovered between two depths.
spec fn is_lost(
  top: Depth,
  base: Depth,
  beds: [Bed],
  scheme: [Text],
  lookup: readonly fn(Str) -> Meaning,
) -> Bool {
  every bed in beds {
    facies_of(bed, scheme, lookup) is none or bed.base <= top or base <= bed.top
  }
}

// The same number as logged_changes, for layers that are already in order.
pub spec fn column_changes(column: [Layer], contact: Contact, region: Region) -> Int {
  if column.size < 2 { return 0 }
  below = column[column.size - 2]
  above = column[column.size - 1]
  column_changes(column[..column.size - 1], contact, region) + Int(
    contact_at(below.top, above.base) == contact and region.has_change(below.facies, above.facies)
  )
}

// The contact between a layer's top and the base of the next one up.
pub spec fn contact_at(top: Depth, next_base: Depth) -> Contact {
  if top == next_base { :touching } else { :across_gap }
}

spec fn facies_of(bed: Bed, scheme: [Text], lookup: readonly fn(Str) -> Meaning) -> Int? {
  if lookup(bed.code) is :facies(name) { scheme.find(name) } else { none }
}

// A layer for each bed that isn't lost core, in the order that they were logged.
pub spec fn recovered(beds: [Bed], scheme: [Text], lookup: readonly fn(Str) -> Meaning) -> [Layer] {
  beds
    .filter(bed => facies_of(bed, scheme, lookup) is not none)
    .map(bed => layer_of(bed, scheme, lookup))
}

// The zeros are never used. A spec needs a value for every input, even for lost core, or for a
// scheme that's too long to be a real list.
spec fn layer_of(bed: Bed, scheme: [Text], lookup: readonly fn(Str) -> Meaning) -> Layer {
  place = facies_of(bed, scheme, lookup) else 0
  Layer {
    top: bed.top,
    base: bed.base,
    facies: if 0 <= place <= max_list_size { place } else { 0 },
  }
}
