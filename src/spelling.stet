// What a query's line has to be, for claims. None of this runs.
part of lines

// An answer's line, in terms of the numbers that `answers.is_right_within` judges.
pub spec fn spelled(request: Request, answer: Answer) -> [u8] {
  spelled_heading(request) + match answer {
    :stack(layers) => spelled_stack(layers) + spelled_miss(request, answers.total_microns(layers))
    :impossible(nearest) => ": impossible"
      + spelled_range(request)
      + ", nearest are "
      + decimal(nearest.below.value())
      + " and "
      + decimal(nearest.above.value())
  }
}

spec fn spelled_heading(request: Request) -> [u8] {
  match request.label {
    some(label) => label
    none => signed_decimal(lengths.rounded(request.thickness.value(), request.places, :down))
  }
}

spec fn spelled_stack(layers: [Layer]) -> [u8] {
  pieces = answers.total_pieces(layers)
  noun = if pieces == 1 { " piece" } else { " pieces" }
  ": " + decimal(pieces) + noun + spelled_layers(layers)
}

spec fn spelled_miss(request: Request, made: Int) -> [u8] {
  if request.ticks_off(made) == 0 { return [] }
  side = if request.ticks_in(made) < request.thickness.value() { " under" } else { " over" }
  microns_off = lengths.rounded(request.ticks_off(made), request.places, :nearest)
  ", makes " + signed_decimal(made) + ", " + signed_decimal(microns_off) + side
}

spec fn spelled_range(request: Request) -> [u8] {
  (from, to) = shown_ends(request) else return []
  " from " + signed_decimal(from) + " to " + signed_decimal(to)
}

// An impossible line's "from" and "to", if it has them.
spec fn shown_ends(request: Request) -> (Int, Int)? {
  if request.under.value() == 0 and request.over.value() == 0 { return none }
  if request.high_value() < request.low_value() { return none }
  (request.low_value(), request.high_value())
}

spec fn spelled_layers(layers: [Layer]) -> [u8] {
  last = layers.last() else return []
  separator = if layers.size == 1 { ", " } else { " + " }
  spelled_layers(layers[..layers.size - 1])
    + separator
    + decimal(last.count.value())
    + " x "
    + signed_decimal(last.microns)
}
