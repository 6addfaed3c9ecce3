// Leaves the beds that are too thin to matter out of a column.

part proofs/thin_counts, proofs/thin_harm

import ./logs { Depth, Layer, Region }
import ./lost_core { Contact, Gaps }

// A count that's kept as the size of a list of empty marks. An Int would be plainer, but nothing
// limits a study's beds, so `must not panic` couldn't rule out its overflowing. A list's size
// always fits.
pub type Tally = List<()>

// Returns the layers that remain, and tallies the others in left_out. A layer is stretched up over
// the thin ones that lie on it, so it touches whatever they touched. It's never stretched over lost
// core, so every gap stays a gap.
pub fn leave_out(take column: List<Layer>, minimum: Depth, edit left_out: Tally) -> List<Layer> {
  proved require logs.is_column(column)

  claim result == remaining(old column, (old column).size, minimum)
  claim left_out.size == (old left_out).size + thin_count(old column, minimum)

  // Nothing would go, and measuring would add a tenth to the time of an analysis.
  if minimum == 0 {
    proof nothing_goes_at_zero(column, column.size)
    return column
  }

  are_thin = find_thin(column, minimum)
  var kept = List<Layer>()
  for at, layer in column {
    // This is the loop's whole job, though the prover can find it unaided.
    invariant kept == remaining(column, at, minimum)
    invariant left_out.size
      == (old left_out).size + column[..at].count(each => is_thin(each, column, minimum))

    if are_thin[at] {
      left_out.push(())
      if edit kept.last() is some(below) and below.top == layer.base { below.top = layer.top }
    } else {
      kept.push(layer)
    }
  }

  kept
}

// Says which layers are too thin. Each run of touching layers of one facies is measured as a whole.
fn find_thin(column: [Layer], minimum: Depth) -> List<Bool> {
  proved require logs.is_column(column)

  claim result.size == column.size
  claim every at, layer in column { result[at] == is_thin(layer, column, minimum) }

  var are_thin = List<Bool>()
  for at, layer in column {
    invariant are_thin.size <= at and (at < column.size or are_thin.size == at)
    invariant every done, answer in are_thin { answer == is_thin(column[done], column, minimum) }
    invariant every i in are_thin.size..at { continues(column[i], column[i + 1]) }
    invariant if 0 < are_thin.size < column.size {
      not continues(column[are_thin.size - 1], column[are_thin.size])
    }

    if column.get(at + 1) is some(above) and continues(layer, above) { continue }

    // The run began at the first layer that has no answer yet. Two depths can be further apart than
    // a Depth can hold.
    thickness = i128(column[are_thin.size].base.units) - layer.top.units
    are_thin.grow_to(at + 1, thickness < minimum.units)
  }

  are_thin
}

fn continues(below: Layer, above: Layer) -> Bool {
  below.top == above.base and below.facies == above.facies
}

// What's left of a column's lowest layers, once leave_out has been through that many.
pub spec fn remaining(column: [Layer], size: Int, minimum: Depth) -> [Layer] {
  decreases size

  if not (0 < size <= column.size) { return [] }
  layer = column[size - 1]
  kept = remaining(column, size - 1, minimum)
  if not is_thin(layer, column, minimum) { return kept + [layer] }
  below = kept.last() else return kept
  if below.top != layer.base { return kept }
  kept[..kept.size - 1] + [Layer { ..below, top: layer.top }]
}

// The rest says what should happen to a well's layers, which may be in any order. It tries every
// pair of them, so it owes nothing to how the code finds runs or stretches layers.

// Whether a layer lies between two breaks that are less than the minimum apart. A break is a top or
// a base that touches no layer of the same facies.
pub spec fn is_thin(layer: Layer, layers: [Layer], minimum: Depth) -> Bool {
  any high in layers {
    any low in layers {
      high.top <= layer.top
        and layer.base <= low.base
        and low.base.units - high.top.units < minimum.units
        and has_break_above(high, layers)
        and has_break_below(low, layers)
    }
  }
}

spec fn has_break_above(layer: Layer, layers: [Layer]) -> Bool {
  every other in layers { other.base != layer.top or other.facies != layer.facies }
}

spec fn has_break_below(layer: Layer, layers: [Layer]) -> Bool {
  every other in layers { other.top != layer.base or other.facies != layer.facies }
}

pub spec fn thin_count(layers: [Layer], minimum: Depth) -> Int {
  layers.count(layer => is_thin(layer, layers, minimum))
}

// The number of changes of facies between the layers that remain, that have this contact.
pub spec fn changes(layers: [Layer], minimum: Depth, contact: Contact, region: Region) -> Int {
  layers.sum(
    above => layers.count(below => is_change(below, above, layers, minimum, contact, region))
  )
}

spec fn is_change(
  below: Layer,
  above: Layer,
  layers: [Layer],
  minimum: Depth,
  contact: Contact,
  region: Region,
) -> Bool {
  are_neighbours(below, above, layers, minimum)
    and has_gap(below, above, layers) == (contact is :across_gap)
    and region.has_change(below.facies, above.facies)
}

// Whether both layers are thick enough, and every layer between them is thin.
spec fn are_neighbours(below: Layer, above: Layer, layers: [Layer], minimum: Depth) -> Bool {
  above.base <= below.top
    and not is_thin(below, layers, minimum)
    and not is_thin(above, layers, minimum)
    and every layer in layers {
      layer.base <= above.base or below.top <= layer.top or is_thin(layer, layers, minimum)
    }
}

// Whether, on the way up from one layer to another, there's a top that nothing lies on.
spec fn has_gap(below: Layer, above: Layer, layers: [Layer]) -> Bool {
  any layer in layers {
    above.base < layer.top <= below.top and every other in layers { other.base != layer.top }
  }
}

// Whether every depth from a top down to a base is in some layer.
pub spec fn is_recovered(top: Depth, base: Depth, layers: [Layer]) -> Bool {
  every depth in top.units..base.units {
    any layer in layers { layer.top.units <= depth < layer.base.units }
  }
}

// The same, if they all have to be of one facies.
spec fn is_all(facies: Int, top: Depth, base: Depth, layers: [Layer]) -> Bool {
  every depth in top.units..base.units {
    any layer in layers {
      layer.facies == facies and layer.top.units <= depth < layer.base.units
    }
  }
}

// Whether a layer is part of an interval that's all of its facies, and at least the minimum thick.
// This goes by depths and not by breaks, so that it shares no mistake with is_thin.
pub spec fn is_thick(layer: Layer, layers: [Layer], minimum: Depth) -> Bool {
  any high in layers {
    any low in layers {
      high.top <= layer.top
        and layer.base <= low.base
        and low.base.units - high.top.units >= minimum.units
        and is_all(layer.facies, high.top, low.base, layers)
    }
  }
}

// Whether a thick layer of one facies lies above a thick layer of the other, and, unless gaps are
// bridged, all of the core between them was recovered.
pub spec fn shows_succession(
  layers: [Layer],
  minimum: Depth,
  gaps: Gaps,
  from: Int,
  to: Int,
) -> Bool {
  any below in layers {
    any above in layers {
      below.facies == from
        and above.facies == to
        and above.base <= below.top
        and is_thick(below, layers, minimum)
        and is_thick(above, layers, minimum)
        and (gaps is :bridged or is_recovered(above.base, below.top, layers))
    }
  }
}
