// What the sweep's counts mean, and the lemmas that its proofs need.
part of sweep

// Whether the window has the right counts before `at`, which is the place for this thickness.
spec fn holds_counts(sizes: [ShimSize], window: [Pieces], at: Int, thickness: Int) -> Bool {
  at <= window.size and every i in 0..at {
    window[i] == (fewest(sizes, thickness - at + i) else impossible)
  }
}

// Whether no best stack below `end` has so many pieces that it would be taken for impossible.
spec fn counts_fit(sizes: [ShimSize], end: Int) -> Bool {
  every thickness in 0..end { (fewest(sizes, thickness) else 0) < impossible - 1 }
}

// Whether this count and choice are the best that the first `tried` sizes offer.
spec fn leads(sizes: [ShimSize], thickness: Int, tried: Int, pieces: Int, choice: Int) -> Bool {
  topped = optimum.fewest_topped(sizes, thickness, tried)
  if choice == no_shim {
    return if thickness == 0 { pieces == 0 } else { topped is none and pieces == impossible }
  }

  1 <= choice <= sizes.size
    and topped == pieces
    and fewest(sizes, thickness - sizes[choice - 1]) == pieces - 1
    and (optimum.fewest_topped(sizes, thickness, choice - 1) else impossible) > pieces
}

proof fn counts_fit_in_a_sweep(sizes: [ShimSize], end: Int) {
  require is_thickest_first(sizes), end <= sizes[0] * sizes[0] + sizes[0] + block_size
  claim counts_fit(sizes, end)

  prove every thickness in 0..end {
    (fewest(sizes, thickness) else 0) - sizes[0] <= sizes[0] + 1 + block_size
  } by {
    optimum.few_thin_shims(sizes, thickness)
  }
}

// If the point is right, the sweep's check of it passes.
proof fn repeats_are_chosen(sizes: [ShimSize], point: Int, start: Int, block: Block) {
  require is_thickest_first(sizes)
  require every thickness in start..start + block_size {
    is_best_choice(sizes, thickness, block[thickness - start])
  }

  claim every lane in 0..block_size {
    if optimum.repeats_for_a_row(sizes, point) and start + lane >= point {
      block[lane] == thickest_shim
    }
  } by {
    optimum.repeats_forever(sizes, point, start + lane)
    optimum.no_thicker_top(sizes, start + lane, block[lane] - 1)
  }
}
