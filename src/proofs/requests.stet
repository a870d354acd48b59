// Why whole and half microns are enough to search a range whose lengths have fractions, and
// why the size of its ticks doesn't matter.
part of requests

pub proof fn ends_round_inward(request: Request, made: Int) {
  require made >= 0
  claim request.allows(made) == (request.low_value() <= made <= request.high_value())
}

pub proof fn half_microns_decide(request: Request, thinner: Int, thicker: Int) {
  claim if thinner < thicker {
    (request.ticks_off(thinner) <= request.ticks_off(thicker))
      == (request.aim_value() <= thinner + thicker)
  }
}

pub proof fn units_allow_alike(a: Request, b: Request, made: Int) {
  require a.has_lengths_of(b)
  claim a.allows(made) == b.allows(made)

  spec a_micron = a.ticks_in(1)
  spec b_micron = b.ticks_in(1)
  signs_agree(
    a.ticks_in(made) - a.thickness.value() + a.under.value(),
    a_micron,
    b.ticks_in(made) - b.thickness.value() + b.under.value(),
    b_micron,
  )
  signs_agree(
    a.thickness.value() + a.over.value() - a.ticks_in(made),
    a_micron,
    b.thickness.value() + b.over.value() - b.ticks_in(made),
    b_micron,
  )
}

pub proof fn units_rank_alike(a: Request, b: Request, made: Int, other: Int) {
  require a.has_lengths_of(b)
  claim (a.ticks_off(made) <= a.ticks_off(other)) == (b.ticks_off(made) <= b.ticks_off(other))

  prove a.ticks_off(made) * b.ticks_in(1) == b.ticks_off(made) * a.ticks_in(1)
  prove a.ticks_off(other) * b.ticks_in(1) == b.ticks_off(other) * a.ticks_in(1)
}

proof fn signs_agree(ticks: Int, micron: Int, other_ticks: Int, other_micron: Int) {
  require micron > 0, other_micron > 0, ticks * other_micron == other_ticks * micron
  claim (ticks >= 0) == (other_ticks >= 0)
}
