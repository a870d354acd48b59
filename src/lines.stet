// Builds the line that a query prints for a thickness. src/spelling.stet says what it has to be.
//
// A request's lengths are in ticks, and an answer's are in microns. A line shows whole microns.
part spelling, proofs/spelling

import big { Nat }
import ./answers { Answer, Layer, Nearest }
import ./lengths { Length }
import ./requests { Request }
import ./sizes { Sizes }

// Most lines fit in this, so they're built without being moved as they grow.
const usual_line_bytes = 128

pub fn answer_line(request: Request, answer: Answer) -> Text {
  proved require if answer is :stack(layers) {
    request.allows(answers.total_microns(layers)) and every layer in layers { layer.microns > 0 }
  }

  claim result == spelled(request, answer)
  claim never panics except ["deep recursion"]  // big recurses, on halves of its numbers.

  var line = ""
  line.reserve(usual_line_bytes)
  add_heading(edit line, request)
  match answer {
    :stack(layers) => {
      add_stack(edit line, layers)
      if request.has_tolerance() { add_miss(edit line, request, height(layers)) }
    }
    :impossible(Nearest { below, above }) => {
      line.add(": impossible")
      if request.has_tolerance() { add_range(edit line, request) }
      line.add(", nearest are {below} and {above}")
    }
  }

  line
}

fn add_heading(edit line: Text, request: Request) {
  claim line == old line + spelled_heading(request)

  match request.label {
    some(label) => line.add(label)
    none if request.places == 0 => line.add(request.thickness.decimal())  // This saves a copy.

    // A thickness with no label was written in whole microns, so this drops nothing. Its ticks are
    // only finer because of an option, as in `--within .001in 810`.
    none => line.add(request.whole_microns().decimal())
  }
}

// Gives the range's first and last whole microns, if it holds any.
fn add_range(edit line: Text, request: Request) {
  proved require request.has_tolerance()
  claim line == old line + spelled_range(request)

  low = request.low()
  high = request.high()
  if low.compare(high) <= 0 { line.add(" from {low} to {high}") }
}

// Says what a stack makes and how far off that is, unless it's exact. Even a miss that rounds to 0
// is reported, or the line would say that the stack makes the thickness.
fn add_miss(edit line: Text, request: Request, made: Nat) {
  claim line == old line + spelled_miss(request, made.value())

  ticks = Length { ticks: made, places: 0 }.ticks_at(request.places)
  if ticks.compare(request.thickness) == 0 { return }
  if request.thickness.checked_sub(ticks) is some(under) {
    line.add(", makes {made}, {lengths.to_microns(under, request.places, :nearest)} under")
  } else {
    over = ticks.checked_sub(request.thickness) else panic("it's neither exact nor under")
    line.add(", makes {made}, {lengths.to_microns(over, request.places, :nearest)} over")
  }
}

fn add_stack(edit line: Text, layers: [Layer]) {
  claim line == old line + spelled_stack(layers)

  var pieces = Nat.zero()
  for i, layer in layers {
    invariant pieces.value() == answers.total_pieces(layers[..i])

    pieces = pieces.add(layer.count)
  }

  noun = if pieces.to_u64() == 1 { "piece" } else { "pieces" }
  line.add(": {pieces} {noun}")
  spec heading = line
  for i, layer in layers {
    invariant line == heading + spelled_layers(layers[..i])

    line.add(if i == 0 { ", " } else { " + " })
    line.add("{layer.count} x {layer.microns}")
  }
}

fn height(layers: [Layer]) -> Nat {
  proved require every layer in layers { layer.microns > 0 }
  claim result.value() == answers.total_microns(layers)

  var microns = Nat.zero()
  for layer in layers {
    microns = microns.add(layer.count.mul(Nat.from_u64(u64(layer.microns))))
  }

  microns
}
