// What an answer is, and what makes one right. The rules are only for claims, and know nothing of
// steps, remainders or tables.
part proofs/units

import big { Nat }
import ./requests { Request }
import ./sizes { Sizes }

// Some shims of one size.
pub data Layer { microns: Int, count: Nat }

// The possible thicknesses on either side of an impossible one.
pub data Nearest { below: Nat, above: Nat }

pub type Answer = stack(List<Layer>) | impossible(Nearest)

// Any combination of shims, each in microns.
pub spec data Pile { shims: List<Int> }

pub spec fn Pile.is_from(self, sizes: Sizes) -> Bool {
  every shim in @shims { sizes.has(shim) }
}

pub spec fn total_microns(layers: [Layer]) -> Int {
  layers.sum(layer => layer.count.value() * layer.microns)
}

pub spec fn total_pieces(layers: [Layer]) -> Int { layers.sum(layer => layer.count.value()) }

// What rules 1 to 3 of NOTES.md ask of an answer, with README.md's rules for ties. The query
// command's claims rest on this.
pub spec fn is_right_within(answer: Answer, sizes: Sizes, request: Request) -> Bool {
  match answer {
    :stack(layers) => is_right(answer, sizes, total_microns(layers))
      and is_best_within(sizes, request, total_microns(layers), total_pieces(layers))
    :impossible(Nearest { below, above }) => is_impossible_within(sizes, request)
      and are_neighbors(sizes, below.value(), above.value())
      and request.ticks_in(below.value()) < request.thickness.value()
      and request.thickness.value() < request.ticks_in(above.value())
  }
}

pub spec fn is_best_within(sizes: Sizes, request: Request, made: Int, pieces: Int) -> Bool {
  request.allows(made) and every pile: Pile {
    if pile.is_from(sizes) and request.allows(pile.shims.sum()) {
      is_as_good(request, made, pieces, pile.shims.sum(), pile.shims.size)
    }
  }
}

pub spec fn is_impossible_within(sizes: Sizes, request: Request) -> Bool {
  every pile: Pile {
    not (pile.is_from(sizes) and request.allows(pile.shims.sum()))
  }
}

// The fewest pieces come first, then the nearest, and then the thinner.
pub spec fn is_as_good(
  request: Request,
  made: Int,
  pieces: Int,
  other: Int,
  other_pieces: Int,
) -> Bool {
  if pieces != other_pieces { return pieces < other_pieces }
  if request.ticks_off(made) != request.ticks_off(other) {
    return request.ticks_off(made) < request.ticks_off(other)
  }

  made <= other
}

// The same rules, for one exact thickness.
pub spec fn is_right(answer: Answer, sizes: Sizes, microns: Int) -> Bool {
  match answer {
    :stack(layers) => adds_up(layers, sizes, microns)
      and is_unbeaten(sizes, microns, total_pieces(layers))
      and is_in_order(layers)
      and wins_ties(layers, sizes)
    :impossible(nearest) => nearest.below.value() < microns < nearest.above.value()
      and are_neighbors(sizes, nearest.below.value(), nearest.above.value())
  }
}

// Whether the layers make just this thickness, from these sizes alone.
pub spec fn adds_up(layers: [Layer], sizes: Sizes, microns: Int) -> Bool {
  total_microns(layers) == microns and every layer in layers { sizes.has(layer.microns) }
}

pub spec fn is_unbeaten(sizes: Sizes, microns: Int, pieces: Int) -> Bool {
  every pile: Pile {
    if pile.is_from(sizes) and pile.shims.sum() == microns { pile.shims.size >= pieces }
  }
}

// Whether the layers come thickest first, with none empty and no size named twice.
pub spec fn is_in_order(layers: [Layer]) -> Bool {
  (every layer in layers { layer.count.value() > 0 })
    and every i in 1..layers.size { layers[i].microns < layers[i - 1].microns }
}

// Wherever an equally good pile first differs from this stack, the stack has the thicker shim. That
// holds for a pile in any order, and so for one that's sorted thickest first.
spec fn wins_ties(layers: [Layer], sizes: Sizes) -> Bool {
  every pile: Pile {
    if pile.is_from(sizes)
        and pile.shims.sum() == total_microns(layers)
        and pile.shims.size == total_pieces(layers) {
      not starts_thicker(pile.shims, shims_in(layers))
    }
  }
}

pub spec fn starts_thicker(shims: [Int], others: [Int]) -> Bool {
  if shims.size == 0 or others.size == 0 { return false }
  if shims[0] == others[0] { starts_thicker(shims[1..], others[1..]) } else { shims[0] > others[0] }
}

pub spec fn shims_in(layers: [Layer]) -> [Int] {
  layers.flat_map(layer => copies(layer.microns, layer.count.value()))
}

pub spec fn copies(shim: Int, count: Int) -> [Int] {
  claim result.size == max(count, 0) and every copied in result { copied == shim }

  if count <= 0 { [] } else { [shim] + copies(shim, count - 1) }
}

pub spec fn are_neighbors(sizes: Sizes, below: Int, above: Int) -> Bool {
  can_make(sizes, below) and can_make(sizes, above) and every pile: Pile {
    not (pile.is_from(sizes) and below < pile.shims.sum() < above)
  }
}

pub spec fn can_make(sizes: Sizes, microns: Int) -> Bool {
  any pile: Pile { pile.is_from(sizes) and pile.shims.sum() == microns }
}
