// What the command prints. Every thickness is in microns.
import ./stacks { Table }

pub fn summary(compiled: Table) -> Text {
  sizes = compiled.sizes
  """
    sizes: {sizes.in_microns().map(size => "{size}").join(" ")}
    step: {sizes.step}
    repeats from: {i128(compiled.repeat_point) * sizes.step}
    choices: {compiled.repeat_point}, of {compiled.choices.width.with_noun("bit", "bits")} each
    """
}
