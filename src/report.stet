// What the command prints. Every thickness is in microns, unless it's said to be in steps.
import big { Nat }
import ./answers { Answer, Layer, Nearest }
import ./lengths { Length }
import ./requests { Request }
import ./sizes { Sizes }
import ./stacks { Table, TooLarge, max_choices, max_steps }

// Most lines fit in this, so they're built without being moved as they grow.
const usual_line_bytes = 128

pub fn summary(compiled: Table) -> Text {
  sizes = compiled.sizes
  """
    sizes: {sizes.in_microns().map(size => "{size}").join(" ")}
    step: {sizes.step}
    repeats from: {i128(compiled.repeat_point) * sizes.step}
    choices: {compiled.repeat_point}, of {compiled.choices.width.with_noun("bit", "bits")} each
    """
}

pub fn refusal(excess: TooLarge) -> Text {
  match excess {
    :steps(steps) => "the thickest size is {steps} steps, and the limit is {max_steps}"
    :choices(choices) => "these sizes need {choices} choices, and the limit is {max_choices}"
  }
}

// An answer's line, in terms of the numbers that `answers.is_right_within` judges.
pub spec fn spelled(request: Request, answer: Answer) -> [u8] {
  spelled_heading(request) + match answer {
    :stack(layers) => spelled_stack(layers) + spelled_miss(request, answers.total_microns(layers))
    :impossible(nearest) => ": impossible"
      + spelled_range(request)
      + ", nearest are "
      + decimal(nearest.below.value())
      + " and "
      + decimal(nearest.above.value())
  }
}

spec fn spelled_heading(request: Request) -> [u8] {
  match request.label {
    some(label) => label
    none => spelled_microns(request, request.thickness.value())
  }
}

spec fn spelled_stack(layers: [Layer]) -> [u8] {
  pieces = answers.total_pieces(layers)
  noun = if pieces == 1 { " piece" } else { " pieces" }
  ": " + decimal(pieces) + noun + spelled_layers(layers)
}

spec fn spelled_miss(request: Request, made: Int) -> [u8] {
  if request.ticks_off(made) == 0 { return [] }
  side = if request.ticks_in(made) < request.thickness.value() { " under" } else { " over" }
  ", makes "
    + signed_decimal(made)
    + ", "
    + spelled_microns(request, request.ticks_off(made))
    + side
}

spec fn spelled_range(request: Request) -> [u8] {
  (from, to) = shown_ends(request) else return []
  " from " + signed_decimal(from) + " to " + signed_decimal(to)
}

// An impossible line's "from" and "to", if it has them.
spec fn shown_ends(request: Request) -> (Int, Int)? {
  if request.under.value() == 0 and request.over.value() == 0 { return none }
  if request.high_value() < request.low_value() { return none }
  (request.low_value(), request.high_value())
}

// Rule 3: whatever a line calls impossible was asked for, can't be made, and isn't then offered.
pub proof fn shown_range_is_impossible(sizes: Sizes, request: Request, answer: Answer) {
  require answers.is_right_within(answer, sizes, request)
  claim if answer is :impossible(nearest) and shown_ends(request) is some((from, to)) {
    nearest.below.value() < from <= to < nearest.above.value() and every microns in from..=to {
      request.allows(microns) and not answers.can_make(sizes, microns)
    }
  }
}

// Nor does a line leave out any whole micron of a tolerance's range.
pub proof fn shown_range_is_whole(request: Request, microns: Int) {
  require request.has_tolerance(), microns >= 0, request.allows(microns)
  claim shown_ends(request) is some((from, to)) and from <= microns <= to
}

spec fn spelled_microns(request: Request, ticks: Int) -> [u8] {
  signed_decimal(lengths.rounded(ticks, request.places, :nearest))
}

spec fn spelled_layers(layers: [Layer]) -> [u8] {
  last = layers.last() else return []
  separator = if layers.size == 1 { ", " } else { " + " }
  spelled_layers(layers[..layers.size - 1])
    + separator
    + decimal(last.count.value())
    + " x "
    + signed_decimal(last.microns)
}

pub fn answer_line(request: Request, answer: Answer) -> Text {
  proved require if answer is :stack(layers) {
    request.allows(answers.total_microns(layers)) and every layer in layers { layer.microns > 0 }
  }

  claim result == spelled(request, answer)
  claim never panics except ["deep recursion"]  // big recurses, on halves of its numbers.

  var line = ""
  line.reserve(usual_line_bytes)
  add_heading(edit line, request)
  match answer {
    :stack(layers) => {
      add_stack(edit line, layers)
      if request.has_tolerance() { add_miss(edit line, request, height(layers)) }
    }
    :impossible(Nearest { below, above }) => {
      line.add(": impossible")
      if request.has_tolerance() { add_range(edit line, request) }
      line.add(", nearest are {below} and {above}")
    }
  }

  line
}

fn add_heading(edit line: Text, request: Request) {
  claim line == old line + spelled_heading(request)

  match request.label {
    some(label) => line.add(label)
    none if request.places == 0 => line.add(request.thickness.decimal())  // This saves a copy.
    none => line.add(request.microns(:nearest).decimal())
  }
}

// Gives the range's first and last whole microns, if it holds any.
fn add_range(edit line: Text, request: Request) {
  proved require request.has_tolerance()
  claim line == old line + spelled_range(request)

  low = request.low()
  high = request.high()
  if low.compare(high) <= 0 { line.add(" from {low} to {high}") }
}

// Says what a stack makes and how far off that is, unless it's exact. Even a miss that rounds to 0
// is reported, or the line would say that the stack makes the thickness.
fn add_miss(edit line: Text, request: Request, made: Nat) {
  claim line == old line + spelled_miss(request, made.value())

  ticks = Length { ticks: made, places: 0 }.ticks_at(request.places)
  if ticks.compare(request.thickness) == 0 { return }
  if request.thickness.checked_sub(ticks) is some(under) {
    line.add(", makes {made}, {lengths.to_microns(under, request.places, :nearest)} under")
  } else {
    over = ticks.checked_sub(request.thickness) else panic("it's neither exact nor under")
    line.add(", makes {made}, {lengths.to_microns(over, request.places, :nearest)} over")
  }
}

fn add_stack(edit line: Text, layers: [Layer]) {
  claim line == old line + spelled_stack(layers)

  var pieces = Nat.zero()
  for i, layer in layers {
    invariant pieces.value() == answers.total_pieces(layers[..i])

    pieces = pieces.add(layer.count)
  }

  noun = if pieces.to_u64() == 1 { "piece" } else { "pieces" }
  line.add(": {pieces} {noun}")
  spec heading = line
  for i, layer in layers {
    invariant line == heading + spelled_layers(layers[..i])

    line.add(if i == 0 { ", " } else { " + " })
    line.add("{layer.count} x {layer.microns}")
  }
}

fn height(layers: [Layer]) -> Nat {
  proved require every layer in layers { layer.microns > 0 }
  claim result.value() == answers.total_microns(layers)

  var microns = Nat.zero()
  for layer in layers {
    microns = microns.add(layer.count.mul(Nat.from_u64(u64(layer.microns))))
  }

  microns
}
