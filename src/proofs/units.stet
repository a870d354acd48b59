// Why the units that a request was written in make no difference to its stack.
part of answers

// Rule 9. The rules leave one right stack, and they only depend on the lengths.
pub proof fn units_make_no_difference(sizes: Sizes, a: Request, b: Request, x: Answer, y: Answer) {
  require a.has_lengths_of(b), is_right_within(x, sizes, a), is_right_within(y, sizes, b)
  claim (x is :stack(_)) == (y is :stack(_))
  claim if x is :stack(first) and y is :stack(second) { shims_in(first) == shims_in(second) }

  if x is :stack(first) { stack_is_a_rival(sizes, a, b, first, y) }
  if y is :stack(second) { stack_is_a_rival(sizes, b, a, second, x) }
  if x is :stack(first) and y is :stack(second) {
    requests.units_rank_alike(a, b, total_microns(first), total_microns(second))
    requests.units_rank_alike(a, b, total_microns(second), total_microns(first))

    // Each is as good as the other, so they make one thickness, where the rule for ties decides.
    prove total_microns(first) == total_microns(second)
    one_starts_thicker(shims_in(first), shims_in(second))
  }
}

// One request's stack is among the piles that the other's answer had to match or beat.
proof fn stack_is_a_rival(sizes: Sizes, a: Request, b: Request, layers: [Layer], other: Answer) {
  require a.has_lengths_of(b), is_right_within(other, sizes, b)
  require adds_up(layers, sizes, total_microns(layers)), a.allows(total_microns(layers))
  claim shims_in(layers).size == total_pieces(layers)
  claim other is :stack(best)
    and is_as_good(
      b,
      total_microns(best),
      total_pieces(best),
      total_microns(layers),
      total_pieces(layers),
    )
    and if total_microns(best) == total_microns(layers)
        and total_pieces(best) == total_pieces(layers) {
          not starts_thicker(shims_in(layers), shims_in(best))
        }

  layers_are_a_pile(sizes, layers)
  requests.units_allow_alike(a, b, total_microns(layers))
  pile = Pile { shims: shims_in(layers) }
  prove pile.is_from(sizes) and b.allows(pile.shims.sum())
}

proof fn layers_are_a_pile(sizes: Sizes, layers: [Layer]) {
  require every layer in layers { sizes.has(layer.microns) }
  claim every shim in shims_in(layers) { sizes.has(shim) }
  claim shims_in(layers).sum() == total_microns(layers)
  claim shims_in(layers).size == total_pieces(layers)

  if layers.last() is some(layer) { layers_are_a_pile(sizes, layers[..layers.size - 1]) }
}

proof fn one_starts_thicker(shims: [Int], others: [Int]) {
  require shims.size == others.size
  claim shims == others or starts_thicker(shims, others) or starts_thicker(others, shims)

  if shims.size > 0 { one_starts_thicker(shims[1..], others[1..]) }
}
