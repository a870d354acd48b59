// Why the "from" and "to" of an impossible line are true.
part of lines

// Rule 3: whatever a line calls impossible was asked for, can't be made, and isn't then offered.
pub proof fn shown_range_is_impossible(sizes: Sizes, request: Request, answer: Answer) {
  require answers.is_right_within(answer, sizes, request)
  claim if answer is :impossible(nearest) and shown_ends(request) is some((from, to)) {
    nearest.below.value() < from <= to < nearest.above.value() and every microns in from..=to {
      request.allows(microns) and not answers.can_make(sizes, microns)
    }
  }
}

// Nor does a line leave out any whole micron of a tolerance's range.
pub proof fn shown_range_is_whole(request: Request, microns: Int) {
  require request.has_tolerance(), microns >= 0, request.allows(microns)
  claim shown_ends(request) is some((from, to)) and from <= microns <= to
}
