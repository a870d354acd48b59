// What the command prints. Every thickness is in microns, unless it's said to be in steps.
import big { Nat }
import ./requests { Request }
import ./stacks { Answer, Layer, Nearest, Table, TooLarge, max_choices, max_steps }

pub fn summary(compiled: Table) -> Text {
  sizes = compiled.sizes
  """
    sizes: {sizes.in_microns().map(size => "{size}").join(" ")}
    step: {sizes.step}
    repeats from: {i128(compiled.repeat_point) * sizes.step}
    choices: {compiled.repeat_point}, of {compiled.choices.width.with_noun("bit", "bits")} each
    """
}

pub fn refusal(excess: TooLarge) -> Text {
  match excess {
    :steps(steps) => "the thickest size is {steps} steps, and the limit is {max_steps}"
    :choices(choices) => "these sizes need {choices} choices, and the limit is {max_choices}"
  }
}

// An answer's line, in terms of the numbers that `stacks.is_right_within` judges.
pub spec fn spelled(request: Request, answer: Answer) -> [u8] {
  microns = request.microns.value()
  match answer {
    :stack(layers) =>
      spelled_stack(microns, layers) + spelled_miss(microns, stacks.total_microns(layers))
    :impossible(nearest) => decimal(microns)
      + ": impossible"
      + spelled_range(microns, request.tolerance.under.value(), request.tolerance.over.value())
      + ", nearest are "
      + decimal(nearest.below.value())
      + " and "
      + decimal(nearest.above.value())
  }
}

spec fn spelled_stack(microns: Int, layers: [Layer]) -> [u8] {
  pieces = stacks.total_pieces(layers)
  noun = if pieces == 1 { " piece" } else { " pieces" }
  signed_decimal(microns) + ": " + decimal(pieces) + noun + spelled_layers(layers)
}

spec fn spelled_miss(microns: Int, made: Int) -> [u8] {
  if made == microns { return [] }
  side = if made < microns { " under" } else { " over" }
  ", makes " + signed_decimal(made) + ", " + decimal((made - microns).abs()) + side
}

spec fn spelled_range(microns: Int, under: Int, over: Int) -> [u8] {
  if under == 0 and over == 0 { return [] }
  " from " + decimal(max(microns - under, 0)) + " to " + signed_decimal(microns + over)
}

spec fn spelled_layers(layers: [Layer]) -> [u8] {
  last = layers.last() else return []
  separator = if layers.size == 1 { ", " } else { " + " }
  spelled_layers(layers[..layers.size - 1])
    + separator
    + decimal(last.count.value())
    + " x "
    + signed_decimal(last.microns)
}

pub fn answer_line(request: Request, answer: Answer) -> Text {
  proved require if answer is :stack(layers) {
    request.allows(stacks.total_microns(layers)) and every layer in layers { layer.microns > 0 }
  }

  claim result == spelled(request, answer)
  claim never panics except ["deep recursion"]  // big recurses, on halves of its numbers.

  match answer {
    :stack(layers) => {
      var line = stack_line(request.microns, layers)
      if not request.is_exact() { line.add(miss(request.microns, height(layers))) }
      line
    }
    :impossible(Nearest { below, above }) => if request.is_exact() {
      "{request.microns}: impossible, nearest are {below} and {above}"
    } else {
      range = "from {request.low()} to {request.high()}"
      "{request.microns}: impossible {range}, nearest are {below} and {above}"
    }
  }
}

// Says what a stack makes and how far off that is, unless it's exact.
fn miss(microns: Nat, made: Nat) -> Text {
  claim result == spelled_miss(microns.value(), made.value())

  if made.compare(microns) == 0 { return "" }
  if microns.checked_sub(made) is some(under) { return ", makes {made}, {under} under" }
  over = made.checked_sub(microns) else panic("it's neither exact nor under")
  ", makes {made}, {over} over"
}

fn stack_line(microns: Nat, layers: [Layer]) -> Text {
  claim result == spelled_stack(microns.value(), layers)

  var pieces = Nat.zero()
  for i, layer in layers {
    invariant pieces.value() == stacks.total_pieces(layers[..i])

    pieces = pieces.add(layer.count)
  }

  noun = if pieces.to_u64() == 1 { "piece" } else { "pieces" }
  var line = "{microns}: {pieces} {noun}"
  spec heading = line
  for i, layer in layers {
    invariant line == heading + spelled_layers(layers[..i])

    line.add(if i == 0 { ", " } else { " + " })
    line.add("{layer.count} x {layer.microns}")
  }

  line
}

fn height(layers: [Layer]) -> Nat {
  proved require every layer in layers { layer.microns > 0 }
  claim result.value() == stacks.total_microns(layers)

  var microns = Nat.zero()
  for layer in layers {
    microns = microns.add(layer.count.mul(Nat.from_u64(u64(layer.microns))))
  }

  microns
}
