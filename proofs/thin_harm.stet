// Shows that the rule itself does no harm: behind each of `changes` is a pair of thick layers, as
// shows_succession asks. This is the proof behind rests_on_thick_beds in rules.stet.

part of thin

// The highest layer that's joined to this one by layers of its facies.
spec fn top_of_run(layer: Layer, layers: [Layer]) -> Layer {
  decreases layer.top.units - Int.min_value()

  next = layers.first_where(
    other => other.base == layer.top and other.facies == layer.facies and other.top < other.base
  ) else return layer
  top_of_run(next, layers)
}

spec fn base_of_run(layer: Layer, layers: [Layer]) -> Layer {
  decreases Int.max_value() - layer.base.units

  next = layers.first_where(
    other => other.top == layer.base and other.facies == layer.facies and other.top < other.base
  ) else return layer
  base_of_run(next, layers)
}

proof fn run_goes_up(layer: Layer, layers: [Layer]) {
  require layers.has(layer), every each in layers { each.top < each.base }

  spec high = top_of_run(layer, layers)

  claim layers.has(high) and high.top <= layer.top and has_break_above(high, layers)
  claim is_all(layer.facies, high.top, layer.base, layers)

  decreases layer.top.units - Int.min_value()

  if layers.first_where(
    other => other.base == layer.top and other.facies == layer.facies and other.top < other.base
  ) is some(next) {
    run_goes_up(next, layers)
  }
}

proof fn run_goes_down(layer: Layer, layers: [Layer]) {
  require layers.has(layer), every each in layers { each.top < each.base }

  spec low = base_of_run(layer, layers)

  claim layers.has(low) and layer.base <= low.base and has_break_below(low, layers)
  claim is_all(layer.facies, layer.top, low.base, layers)

  decreases Int.max_value() - layer.base.units

  if layers.first_where(
    other => other.top == layer.base and other.facies == layer.facies and other.top < other.base
  ) is some(next) {
    run_goes_down(next, layers)
  }
}

proof fn what_remains_is_thick(layer: Layer, layers: [Layer], minimum: Depth) {
  require layers.has(layer), every each in layers { each.top < each.base }

  claim is_thin(layer, layers, minimum) or is_thick(layer, layers, minimum)

  run_goes_up(layer, layers)
  run_goes_down(layer, layers)
}

proof fn no_gap_is_recovered(below: Layer, above: Layer, layers: [Layer]) {
  require layers.has(below), every each in layers { each.top < each.base }

  claim has_gap(below, above, layers) or is_recovered(above.base, below.top, layers)
  decreases below.top.units - Int.min_value()

  if above.base < below.top and layers.first_where(other => other.base == below.top) is some(next) {
    no_gap_is_recovered(next, above, layers)
  }
}

pub proof fn a_change_is_a_succession(
  layers: [Layer],
  minimum: Depth,
  gaps: Gaps,
  from: Int,
  to: Int,
) {
  require every each in layers { each.top < each.base }

  claim shows_succession(layers, minimum, gaps, from, to) or every contact: Contact {
    gaps.counted(contact, changes(layers, minimum, contact, :cell(from, to))) == 0
  }

  prove every layer in layers {
    is_thin(layer, layers, minimum) or is_thick(layer, layers, minimum)
  } by {
    what_remains_is_thick(layer, layers, minimum)
  }

  prove every below in layers {
    every above in layers {
      has_gap(below, above, layers) or is_recovered(above.base, below.top, layers)
    }
  } by {
    no_gap_is_recovered(below, above, layers)
  }
}
