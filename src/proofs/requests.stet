// Why whole and half microns are enough to search a range whose lengths have fractions.
part of requests

pub proof fn ends_round_inward(request: Request, made: Int) {
  require made >= 0
  claim request.allows(made) == (request.thinnest() <= made <= request.thickest())
}

pub proof fn half_microns_decide(request: Request, thinner: Int, thicker: Int) {
  claim if thinner < thicker {
    (request.distance(thinner) <= request.distance(thicker)) == (request.aim() <= thinner + thicker)
  }
}

pub proof fn thickness_is_between(request: Request, below: Int, above: Int) {
  require below <= lengths.rounded(request.thickness.value(), request.places, :down) < above
  claim request.ticks_in(below) <= request.thickness.value() < request.ticks_in(above)
}
