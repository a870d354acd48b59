// Chooses which thickness to make, when a request allows a range of them.
//
// A stack isn't the best if it has a *spare* shim: one that could come off and leave it in the
// range. A stack that's a whole thickest plate above the range's low end can spare any of its
// shims. So however wide the range is, only its first row is searched.
part of stacks

// The part of a range that's searched. Its microns count from the range's low end, so the search
// needs no big numbers.
data Window {
  first: Size,  // the thinnest to try, in steps, less any thickest plates that repeat
  start: Int,   // the same thickness, in microns
  aim: Int,     // in half microns
  end: Int,
}

// A possible thickness in the window.
data Candidate {
  steps: Size,
  pieces: Size,
  half_microns_off: Int,  // from the aim
}

pub fn Table.answer_within(self, request: Request) -> Answer {
  claim if @is_genuine() { succeeds and is_right_within(result, @sizes, request) }

  // Not even a forged table can set a die outside its tolerance.
  claim if succeeds and result is :stack(layers) {
    request.allows(total_microns(layers)) and every layer in layers { @sizes.has(layer.microns) }
  }

  claim never panics except ["deep recursion"]  // big recurses, on halves of its numbers.
  claim terminates

  // This is only for speed: the usual query allows one thickness, so there's no range to search.
  // With no places, its ticks are microns. With any, it may be a fraction of a micron, which
  // `answer` can't take.
  if not request.has_tolerance() and request.places == 0 { return @answer(request.thickness) }

  if @best_thickness(request) is some(made) { return @answer(made) }

  // Nothing in the range can be made, so its neighbors are those of the thickness.
  (steps, _) = divide(request.whole_microns(), @sizes.step)
  (plates, rest) = @take_off_repeats(steps)
  nearest = @neighbors(plates, rest)
  proof neighbors_are_outside(self, request, nearest)
  :impossible(nearest)
}

// Returns none if nothing in the range can be made.
fn Table.best_thickness(self, request: Request) -> Nat? {
  claim if succeeds and result is some(made) { request.allows(made.value()) }
  claim if @is_genuine() {
    succeeds and match result {
      some(made) => has_best_pile(@sizes, request, made.value())
      none => is_impossible_within(@sizes, request)
    }
  }

  proof empty_range_is_impossible(@sizes, request)
  (plates, window) = try @window(request)
  best = @best_candidate(window)
  proof window_decides(self, request, plates.value(), window, best)
  @in_microns(plates, (try best).steps)
}

// Splits a range's first row into some thickest plates, and a window on the table. Returns none if
// the range has no whole micron in it.
fn Table.window(self, request: Request) -> (Nat, Window)? {
  claim match result {
    some((plates, window)) => @is_window_on(request, plates.value(), window)
    none => request.high_value() < request.low_value()
  }

  // Stacks are whole microns, so rounding the ends inward loses none, and lets no other in.
  low = request.low()
  step = @sizes.step
  row = @thickest() * step
  end = try rise_up_to(row, low, request.high())

  // An aim outside the row ranks its thicknesses just as one at that end does.
  aim = rise_up_to(2 * row, low.add(low), request.aim()) else 0

  (steps, leftover) = divide(low.add(nat(step - 1)), step)
  (plates, first) = @take_off_repeats(steps)
  (plates, Window { first, start: step - 1 - leftover, aim, end })
}

fn Table.best_candidate(self, window: Window) -> Candidate? {
  proved require @can_search(window)
  claim if succeeds and result is some(best) { @is_in(window, best.steps) }
  claim if @is_genuine() { succeeds and @has_searched(window, result) }

  var best: Candidate? = none
  for extra in 0..@thickest() {
    invariant if best is some(leader) {
      @is_in(window, leader.steps) and leader.steps < window.first + extra
    }

    invariant if @is_genuine() {
      @is_true_of(window, best)
        and every tried in window.first..window.first + extra { @is_no_better(window, tried, best) }
    }

    steps = window.first + extra
    microns = window.start + extra * @sizes.step
    if microns > window.end { break }
    pieces = @pieces_unless_spare(steps, extra) else continue
    candidate = Candidate { steps, pieces, half_microns_off: (2 * microns - window.aim).abs() }

    // The thinner came first, so it wins a tie.
    if best is some(other) and not candidate.beats(other) { continue }
    best = candidate
  }

  best
}

fn Candidate.beats(self, other: Candidate) -> Bool {
  if @pieces == other.pieces {
    @half_microns_off < other.half_microns_off
  } else {
    @pieces < other.pieces
  }
}

// Counts the pieces in a thickness's best stack. Returns none if it's impossible, or as soon as it
// meets a shim of at most `extra` steps, which saves counting long runs of thin ones.
fn Table.pieces_unless_spare(self, steps: Size, extra: Size) -> Size? {
  proved require steps < @repeat_point + @thickest()
  claim if @is_genuine() {
    succeeds and match result {
      some(pieces) => @fewest(steps) == pieces
      none => @fewest(steps) is none or @can_spare(steps, extra)
    }
  }

  var left = steps, pieces: Size = 0
  if left >= @repeat_point {
    proof one_plate_comes_off(self, steps)
    left -= @thickest()
    pieces = 1
  }

  if not @is_possible(left) { return none }
  while left > 0 {
    decreases left
    invariant left < @repeat_point and pieces <= steps - left
    invariant if @is_genuine() { @is_partway(steps, left, pieces) }

    position = @chosen_position(left)
    proof top_can_come_off(self, steps, left, pieces, position)
    if @sizes.in_steps[position] <= extra { return none }
    spec taken = steps - left
    count = @take_run(position, edit left)
    proof optimum.adding_shims(@sizes.in_steps, taken, position, count)
    pieces += count
  }

  pieces
}
