// What the command says about a table, or about sizes that are too large for one.
import ./stacks { Table, TooLarge, max_choices, max_steps }

pub fn summary(compiled: Table) -> Text {
  sizes = compiled.sizes
  """
    sizes: {sizes.in_microns().map(size => "{size}").join(" ")}
    step: {sizes.step}
    repeats from: {i128(compiled.repeat_point) * sizes.step}
    choices: {compiled.repeat_point}, of {compiled.choices.width.with_noun("bit", "bits")} each
    """
}

pub fn refusal(excess: TooLarge) -> Text {
  match excess {
    :steps(steps) => "the thickest size is {steps} steps, and the limit is {max_steps}"
    :choices(choices) => "these sizes need {choices} choices, and the limit is {max_choices}"
  }
}
