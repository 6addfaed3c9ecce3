// Leaves the beds that are too thin to matter out of a column.

import ./logs { Depth, Layer }

// Returns the layers that remain. A layer is stretched up over the thin ones that lie on it, so it
// touches whatever they touched. It's never stretched over lost core, so every gap stays a gap.
pub fn leave_out(take column: List<Layer>, minimum: Depth) -> List<Layer> {
  // Nothing would go, and measuring would add a tenth to the time of an analysis.
  if minimum == 0 { return column }

  are_thin = find_thin(column, minimum)
  var kept = List<Layer>()
  for at, layer in column {
    if not are_thin[at] {
      kept.push(layer)
    } else if edit kept.last() is some(below) and below.top == layer.base {
      below.top = layer.top
    }
  }

  kept
}

// Says which layers are too thin. Each run of touching layers of one facies is measured as a whole.
fn find_thin(column: [Layer], minimum: Depth) -> List<Bool> {
  var are_thin = List<Bool>()
  for at, layer in column {
    if column.get(at + 1) is some(above) and continues(layer, above) { continue }

    // The run began at the first layer that has no answer yet. Two depths can be further apart than
    // a Depth can hold.
    thickness = i128(column[are_thin.size].base.units) - layer.top.units
    are_thin.grow_to(at + 1, thickness < minimum.units)
  }

  are_thin
}

fn continues(below: Layer, above: Layer) -> Bool {
  below.top == above.base and below.facies == above.facies
}
