// Chooses which thickness to make, when a request allows a range of them.
//
// A stack isn't the best if it has a *spare* shim: one that could come off and leave it in the
// range. A stack that's a whole thickest plate above the range's low end can spare any of its
// shims. So however wide the range is, only its first row is searched.
part of stacks

// A possible thickness in the range.
data Candidate {
  steps: Size,
  pieces: Size,
  distance: Int,  // in microns
}

// Rules 1 to 4 of NOTES.md, and the rules for ties. It knows nothing of steps, rows or tables.
pub spec fn is_right_within(answer: Answer, sizes: Sizes, request: Request) -> Bool {
  match answer {
    :stack(layers) => is_right(answer, sizes, total_microns(layers))
      and is_best_within(sizes, request, total_microns(layers), total_pieces(layers))
    :impossible(_) =>
      is_right(answer, sizes, request.microns.value()) and is_impossible_within(sizes, request)
  }
}

spec fn is_best_within(sizes: Sizes, request: Request, made: Int, pieces: Int) -> Bool {
  request.allows(made) and every pile: Pile {
    if pile.is_from(sizes) and request.allows(pile.shims.sum()) {
      is_as_good(request.microns.value(), made, pieces, pile.shims.sum(), pile.shims.size)
    }
  }
}

spec fn is_impossible_within(sizes: Sizes, request: Request) -> Bool {
  every pile: Pile {
    not (pile.is_from(sizes) and request.allows(pile.shims.sum()))
  }
}

// The fewest pieces come first, then the nearest to the aim, and then the thinner.
spec fn is_as_good(aim: Int, made: Int, pieces: Int, other: Int, other_pieces: Int) -> Bool {
  if pieces != other_pieces { return pieces < other_pieces }
  if (made - aim).abs() != (other - aim).abs() { return (made - aim).abs() < (other - aim).abs() }
  made <= other
}

pub fn Table.answer_within(self, request: Request) -> Answer {
  claim if @is_genuine() { succeeds and is_right_within(result, @sizes, request) }

  // Not even a forged table can set a die outside its tolerance.
  claim if succeeds and result is :stack(layers) {
    request.allows(total_microns(layers)) and every layer in layers { @sizes.has(layer.microns) }
  }

  claim never panics except ["deep recursion"]  // big recurses, on halves of its numbers.
  claim terminates

  if request.is_exact() { return @answer(request.microns) }

  // If nothing in the range can be made, its neighbors are those of any thickness in it.
  made = @best_thickness(request) else return @answer(request.microns)
  @answer(made)
}

// Returns none if nothing in the range can be made.
fn Table.best_thickness(self, request: Request) -> Nat? {
  low = request.low()
  step = @sizes.step
  (steps, leftover) = divide(low.add(nat(step - 1)), step)
  (plates, first) = @take_off_repeats(steps)

  // These are in microns above the low end, so the search needs no big numbers. An aim beyond the
  // row ranks its thicknesses just as one at its end does.
  row = @thickest() * step
  start = step - 1 - leftover
  aim = rise_up_to(row, low, request.microns)
  end = rise_up_to(row - 1, low, request.high())
  best = try @best_candidate(first, start, aim, end)
  @in_microns(plates, best.steps)
}

// Tries each thickness from `first` steps, which is `start` microns, up to `end` microns.
fn Table.best_candidate(self, first: Size, start: Int, aim: Int, end: Int) -> Candidate? {
  var best: Candidate? = none
  for extra in 0..@thickest() {
    microns = start + extra * @sizes.step
    if microns > end { break }
    pieces = @pieces_unless_spare(first + extra, extra) else continue
    candidate = Candidate { steps: first + extra, pieces, distance: (microns - aim).abs() }

    // The thinner came first, so it wins a tie.
    if best is some(other) and not candidate.beats(other) { continue }
    best = candidate
  }

  best
}

fn Candidate.beats(self, other: Candidate) -> Bool {
  if @pieces == other.pieces { @distance < other.distance } else { @pieces < other.pieces }
}

// Counts the pieces in a thickness's best stack. Returns none if it's impossible, or as soon as it
// meets a shim of at most `extra` steps, which saves counting long runs of thin ones.
fn Table.pieces_unless_spare(self, steps: Size, extra: Size) -> Size? {
  var left = steps, pieces: Size = 0
  if left >= @repeat_point {
    left -= @thickest()
    pieces = 1
  }

  if not @is_possible(left) { return none }
  while left > 0 {
    position = @choices.at(left) - 1
    if not (0 <= position < @sizes.in_steps.size) { fail BadChoice {} }
    if @sizes.in_steps[position] <= extra { return none }
    pieces += @take_run(position, edit left)
  }

  pieces
}

// How far `high` is above `low`, or the limit if that's less.
fn rise_up_to(limit: Int, low: Nat, high: Nat) -> Int {
  rise = high.checked_sub(low) else panic("the low end is never above the rest of its range")
  if rise.to_u64() is some(microns) and microns < u64(limit) { Int(microns) } else { limit }
}
