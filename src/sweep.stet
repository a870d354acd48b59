// Works out the choices: for each thickness, a shim that one of its best stacks has on top.
//
// A choice is a size's position, counted from 1 for the thickest, or 0 if there's no shim to take,
// as the thickness is impossible or is 0. Of the sizes that tie, the thickest is chosen.
part proofs/sweep

import ./choices { Block, Choices, block_size }
import ./optimum { fewest, is_best_top }
import ./sizes { ShimSize, is_thickest_first }

pub const no_shim = 0
const thickest_shim = 1

// The fewest pieces that make a thickness. There's room to add 1 even to `impossible`, and the sum
// then loses every comparison, so the loops needn't treat it apart.
type Pieces = u32 where it <= impossible

const impossible = 0xffff_fffe

// The window slides after at least this many thicknesses, so that small sizes seldom move it.
const min_slide = 4096

pub spec fn is_best_choice(sizes: [ShimSize], thickness: Int, choice: Int) -> Bool {
  if choice == no_shim { return thickness == 0 or fewest(sizes, thickness) is none }
  optimum.is_thickest_top(sizes, thickness, choice - 1)
}

// Returns the choices below the repeat point, rounded up to a whole block. It sweeps one thickest
// plate further, and panics unless the stacks there do repeat, so a wrong point can't spoil a
// table.
pub fn best_choices(sizes: [ShimSize], repeat_point: Int) -> Choices {
  proved require is_thickest_first(sizes)
  require 0 <= repeat_point <= sizes[0] * sizes[0]
  claim result.size() == repeat_point.round_up(block_size)
    and result.width == sizes.size.bit_width()
  claim every thickness in 0..result.size() {
    is_best_choice(sizes, thickness, result.item(thickness))
  }

  claim optimum.repeats_for_a_row(sizes, repeat_point)

  thickest = sizes[0]
  var choices = Choices(sizes.size.bit_width(), repeat_point)

  // No choice looks back further than the thickest plate, so only a window of counts is kept.
  // `window[at]` is for `start`, and those before it begin as the negative thicknesses.
  var window = List.filled(thickest + max(thickest, min_slide), Pieces(impossible))
  var at: Size = thickest
  proof counts_fit_in_a_sweep(sizes, repeat_point + thickest + block_size)
  for start in 0..repeat_point + thickest by block_size {
    // A slide keeps every count that a later choice can look back to.
    invariant thickest <= at <= window.size and holds_counts(sizes, window, at, start)
    invariant start % block_size == 0
      and choices.size() == min(start, repeat_point.round_up(block_size))

    // This comes from the check below, so it holds whatever point the caller gave.
    invariant every thickness in repeat_point..start { is_best_top(sizes, thickness, thickest) }

    if at + block_size > window.size {
      window.copy_items(at - thickest, 0, thickest)
      at = thickest
    }

    block = choose_block(sizes, edit window, at, start)
    proof repeats_are_chosen(sizes, repeat_point, start, block)
    if not repeats_from(block, repeat_point - start) { panic("the repeat point is too early") }
    if start < repeat_point { choices.push(block) }
    at += block_size
  }

  choices
}

// Returns the choices for the block of thicknesses from `start`, and puts their counts at `at`.
simd fn choose_block(sizes: [ShimSize], edit window: [Pieces], at: Size, start: Int) -> Block {
  proved require is_thickest_first(sizes), start >= 0, counts_fit(sizes, start + block_size)
  proved require sizes[0] <= at <= window.size - block_size, holds_counts(sizes, window, at, start)
  claim holds_counts(sizes, window, at + block_size, start + block_size)
  claim every thickness in start..start + block_size {
    is_best_choice(sizes, thickness, result[thickness - start])
  }

  claim every choice in result { choice <= sizes.size }

  var best = [Pieces(impossible); block_size], block = [u32(no_shim); block_size]
  if start == 0 { best[0] = 0 }

  // Under a shim that's as thick as the block lies an earlier block, so all lanes can try it at
  // once.
  var tried: Size = 0
  while tried < sizes.size and sizes[tried] >= block_size {
    under = window[at - sizes[tried]..at - sizes[tried] + block_size]
    choice = u32(tried + 1)
    for lane in 0..block_size {
      // The lanes before this one have tried the size, and the others haven't yet.
      invariant every done in 0..lane {
        leads(sizes, start + done, tried + 1, best[done], block[done])
      }

      invariant every next in lane..block_size {
        leads(sizes, start + next, tried, best[next], block[next])
      }

      pieces = under[lane] + 1
      block[lane] = if pieces < best[lane] { choice } else { block[lane] }
      best[lane] = min(pieces, best[lane])
    }

    tried += 1
  }

  window[at..at + block_size].copy_from(best)
  if tried == sizes.size { return block }

  // A thinner shim may lie on a stack from this same block, so those go a lane at a time.
  for lane in 0..block_size {
    invariant holds_counts(sizes, window, at + lane, start + lane)

    // The lanes before this one have tried every size.
    invariant every done in 0..lane { is_best_choice(sizes, start + done, block[done]) }

    var least = best[lane], choice = block[lane]
    for position in tried..sizes.size {
      invariant leads(sizes, start + lane, position, least, choice)

      pieces = window[at + lane - sizes[position]] + 1
      choice = if pieces < least { u32(position + 1) } else { choice }
      least = min(pieces, least)
    }

    window[at + lane] = least
    block[lane] = choice
  }

  block
}

// Whether the thickest plate is chosen from this lane on. The lane may lie outside the block.
fn repeats_from(block: Block, lane: Int) -> Bool {
  lane >= block_size or block[max(lane, 0)..].all(choice => choice == thickest_shim)
}
