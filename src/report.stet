// What the command prints. Every thickness is in microns, unless it's said to be in steps.
import big { Nat }
import ./stacks { Answer, Layer, Table, TooLarge, max_choices, max_steps }

pub fn summary(compiled: Table) -> Text {
  sizes = compiled.sizes
  """
    sizes: {sizes.in_microns().map(size => "{size}").join(" ")}
    step: {sizes.step}
    repeats from: {i128(compiled.repeat_point) * sizes.step}
    choices: {compiled.repeat_point}, of {compiled.choices.width.with_noun("bit", "bits")} each
    """
}

pub fn refusal(excess: TooLarge) -> Text {
  match excess {
    :steps(steps) => "the thickest size is {steps} steps, and the limit is {max_steps}"
    :choices(choices) => "these sizes need {choices} choices, and the limit is {max_choices}"
  }
}

// An answer's line, in terms of the numbers that `stacks.is_right` judges.
pub spec fn spelled(microns: Int, answer: Answer) -> [u8] {
  match answer {
    :stack(layers) => {
      pieces = stacks.total_pieces(layers)
      noun = if pieces == 1 { " piece" } else { " pieces" }
      decimal(microns) + ": " + decimal(pieces) + noun + spelled_layers(layers)
    }
    :impossible(nearest) => decimal(microns)
      + ": impossible, nearest are "
      + decimal(nearest.below.value())
      + " and "
      + decimal(nearest.above.value())
  }
}

spec fn spelled_layers(layers: [Layer]) -> [u8] {
  last = layers.last() else return []
  separator = if layers.size == 1 { ", " } else { " + " }
  spelled_layers(layers[..layers.size - 1])
    + separator
    + decimal(last.count.value())
    + " x "
    + signed_decimal(last.microns)
}

pub fn answer_line(microns: Nat, answer: Answer) -> Text {
  claim result == spelled(microns.value(), answer)
  claim never panics except ["deep recursion"]  // big recurses, on halves of its numbers.

  match answer {
    :stack(layers) => stack_line(microns, layers)
    :impossible(nearest) => "{microns}: impossible, nearest are {nearest.below} and {nearest.above}"
  }
}

fn stack_line(microns: Nat, layers: [Layer]) -> Text {
  var pieces = Nat.zero()
  for i, layer in layers {
    invariant pieces.value() == stacks.total_pieces(layers[..i])

    pieces = pieces.add(layer.count)
  }

  noun = if pieces.to_u64() == 1 { "piece" } else { "pieces" }
  var line = "{microns}: {pieces} {noun}"
  spec heading = line
  for i, layer in layers {
    invariant line == heading + spelled_layers(layers[..i])

    line.add(if i == 0 { ", " } else { " + " })
    line.add("{layer.count} x {layer.microns}")
  }

  line
}
