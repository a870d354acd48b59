// What the command prints. Every thickness is in microns.
import big { Nat }
import ./stacks { Answer, Layer, Table }

pub fn summary(compiled: Table) -> Text {
  sizes = compiled.sizes
  """
    sizes: {sizes.in_microns().map(size => "{size}").join(" ")}
    step: {sizes.step}
    repeats from: {i128(compiled.repeat_point) * sizes.step}
    choices: {compiled.repeat_point}, of {compiled.choices.width.with_noun("bit", "bits")} each
    """
}

pub fn answer_line(microns: Nat, answer: Answer) -> Text {
  match answer {
    :stack(layers) => stack_line(microns, layers)
    :impossible(nearest) => "{microns}: impossible, nearest are {nearest.below} and {nearest.above}"
  }
}

fn stack_line(microns: Nat, layers: [Layer]) -> Text {
  var pieces = Nat.zero()
  for layer in layers { pieces = pieces.add(layer.count) }

  noun = if pieces.to_u64() == 1 { "piece" } else { "pieces" }
  var line = "{microns}: {pieces} {noun}"
  for i, layer in layers {
    line.add(if i == 0 { ", " } else { " + " })
    line.add("{layer.count} x {layer.microns}")
  }

  line
}
