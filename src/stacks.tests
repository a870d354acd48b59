import ./model { Query, SmallSizes, Toolroom }

type Scale = Int where 1 <= it <= 4
type Side = Int where 0 <= it <= 700

fn stack_of(layers: [(Size, Int)]) -> Answer {
  :stack(layers.map(((count, microns)) => Layer { microns, count: nat(count) }))
}

fn between(below: Size, above: Size) -> Answer {
  :impossible(Nearest { below: nat(below), above: nat(above) })
}

test "the best stack needn't start with the thickest plate" {
  compiled = compile(Sizes([25, 75, 100]))
  expect compiled.answer(nat(150)) == stack_of([(2, 75)])
  expect compiled.answer(nat(1150)) == stack_of([(10, 100), (2, 75)])
}

test "an impossible thickness has a neighbor on each side" {
  compiled = compile(Sizes([30, 50]))
  expect compiled.answer(nat(70)) == between(60, 80)
  expect compiled.answer(nat(61)) == between(60, 80)
  expect compiled.answer(nat(1001)) == between(1000, 1010)
}

test "the empty stack makes 0" {
  compiled = compile(Sizes([30, 50]))
  expect compiled.answer(nat(0)) == stack_of([])
  expect compiled.answer(nat(29)) == between(0, 30)
}

test "the neighbor above may be just past the last choice" {
  compiled = compile(Sizes([128, 2]))
  expect compiled.choices.size() == 64
  expect compiled.answer(nat(127)) == between(126, 128)
}

test "a thickness far beyond 64 bits" {
  compiled = compile(Sizes([25, 75, 100]))
  plates = nat(10).pow(60)
  base = plates.mul(nat(100))
  expect compiled.answer(base.add(nat(150)))
    == :stack([Layer { microns: 100, count: plates }, Layer { microns: 75, count: nat(2) }])
  expect compiled.answer(base.add(nat(1)))
    == :impossible(Nearest { below: base, above: base.add(nat(25)) })
}

test "a thickness on each side of 64 bits" {
  compiled = compile(Sizes([2, 4]))
  base = nat(2).pow(each(63, 64, 65, 66))
  below = base.checked_sub(nat(2)) else panic("it's far more than 2")
  expect compiled.answer(below.add(nat(1))) == :impossible(Nearest { below, above: base })
  expect compiled.answer(base) == :stack([Layer { microns: 4, count: base.shr(2) }])
}

test "of two stacks that tie, the answer has more of the thicker shims" {
  // 5 + 4 would do as well.
  expect compile(Sizes([3, 4, 5, 6])).answer(nat(9)) == stack_of([(1, 6), (1, 3)])

  // With the same thickest plates, it's the next size that decides, here against two 5s.
  expect compile(Sizes([3, 5, 7, 100])).answer(nat(100_010))
    == stack_of([(1000, 100), (1, 7), (1, 3)])
}

fn models_answer(room: Toolroom, query: Query) -> Answer {
  match room.answer(query) {
    :stack(layers) => stack_of(layers)
    :impossible(below, above) => between(below, above)
  }
}

test "answers match the model for every set of sizes up to 10" {
  all_sizes = List.filled_by(10, i => ShimSize(10 - i))
  for members in 1..1 << 10 {
    sizes = all_sizes.filter(size => (members >> (size - 1)) & 1 == 1)
    compiled = compile(Sizes(sizes))
    room = Toolroom(sizes, 130)
    for microns in 0..120 {
      expect compiled.answer(nat(microns)) == models_answer(room, Query { thickness: microns })
    }
  }
}

test "answers match the model near 0, around the repeat point and beyond it" (
  small_sizes: SmallSizes,
  scale: Scale,
) {
  given = small_sizes.map(size => ShimSize(size * scale))
  compiled = compile(Sizes(given))
  point = compiled.repeat_point * compiled.sizes.step
  room = Toolroom(given, point + 3000)
  for middle in [50, point / 2, point, point + 2000] {
    for microns in max(middle - 50, 0)..middle + 50 {
      expect compiled.answer(nat(microns)) == models_answer(room, Query { thickness: microns })
    }
  }
}

fn within(microns: Size, under: Size, over: Size) -> Request {
  Request { thickness: nat(microns), under: nat(under), over: nat(over), places: 0 }
}

test "in a range, the fewest pieces win, then the nearest, then the thinner" {
  compiled = compile(Sizes([50, 75, 400, 500]))
  expect compiled.answer_within(within(775, 25, 25)) == stack_of([(2, 400)])
  expect compiled.answer_within(within(460, 60, 60)) == stack_of([(1, 500)])
  expect compiled.answer_within(within(450, 50, 50)) == stack_of([(1, 400)])
}

test "a range includes both ends, and stops at 0" {
  compiled = compile(Sizes([50, 75, 400, 500]))
  expect compiled.answer_within(within(810, 10, 0)) == stack_of([(2, 400)])
  expect compiled.answer_within(within(790, 0, 10)) == stack_of([(2, 400)])
  expect compiled.answer_within(within(810, 9, 14)) == between(800, 825)
  expect compiled.answer_within(within(500, each(500, 501), 0)) == stack_of([])
}

test "a tolerance on each side of 64 bits" {
  compiled = compile(Sizes([50, 75, 400, 500]))
  wide = nat(2).pow(each(62, 63, 64, 200))
  expect compiled.answer_within(Request {
    thickness: wide.add(nat(1275)),
    under: wide,
    over: wide,
    places: 0,
  }) == stack_of([(3, 500)])

  expect compiled.answer_within(Request {
    thickness: nat(1275),
    under: nat(0),
    over: wide,
    places: 0,
  }) == stack_of([(1, 500), (2, 400)])
}

fn expect_models_choice(compiled: Table, room: Toolroom, thickness: Size, under: Size, over: Size) {
  expect compiled.answer_within(within(thickness, under, over))
    == models_answer(room, Query { thickness, under, over })
}

test "ranges match the model for every set of sizes up to 6 steps" {
  step = each(1, 2, 3)
  all_sizes = List.filled_by(6, i => ShimSize((6 - i) * step))
  for members in 1..1 << 6 {
    sizes = all_sizes.filter(size => (members >> (size / step - 1)) & 1 == 1)
    compiled = compile(Sizes(sizes))
    room = Toolroom(sizes, 40 * step + 30)
    for microns in 0..40 * step {
      for under in [0, 1, 2, 5, 20] {
        for over in [0, 1, 2, 5, 20] { expect_models_choice(compiled, room, microns, under, over) }
      }
    }
  }
}

test "ranges match the model near 0, around the repeat point and beyond it" (
  small_sizes: SmallSizes,
  scale: Scale,
  under: Side,
  over: Side,
) {
  given = small_sizes.map(size => ShimSize(size * scale))
  compiled = compile(Sizes(given))
  point = compiled.repeat_point * compiled.sizes.step
  room = Toolroom(given, point + 3500)
  for middle in [10, point / 2, point, point + under, point + 2000] {
    for microns in max(middle - 10, 0)..middle + 10 {
      expect_models_choice(compiled, room, microns, under, over)
    }
  }
}

fn in_tenths(thickness: Size, under: Size, over: Size) -> Request {
  Request { ..within(thickness, under, over), places: 1 }
}

test "a stack that's a fraction of a micron outside the range isn't in it" {
  compiled = compile(Sizes([50, 75, 400, 500]))
  expect compiled.answer_within(in_tenths(8100, 99, 149)) == between(800, 825)
  expect compiled.answer_within(in_tenths(8001, 0, 0)) == between(800, 825)
  expect compiled.answer_within(in_tenths(7999, 0, 0)) == between(775, 800)

  // Two fractions can add up to an end that's whole.
  expect compiled.answer_within(in_tenths(8104, 104, 0)) == stack_of([(2, 400)])
  expect compiled.answer_within(in_tenths(7894, 0, 106)) == stack_of([(2, 400)])
}

test "a fraction of a micron decides which stack is nearer" {
  compiled = compile(Sizes([50, 75, 400, 500]))
  expect compiled.answer_within(in_tenths(4501, 600, 600)) == stack_of([(1, 500)])
  expect compiled.answer_within(in_tenths(625, 200, 200)) == stack_of([(1, 50)])
  expect compiled.answer_within(in_tenths(626, 200, 200)) == stack_of([(1, 75)])
}

test "ranges in tenths of a micron match the model for every set of sizes up to 4 steps" {
  step = each(1, 3)
  all_sizes = List.filled_by(4, i => ShimSize((4 - i) * step))
  for members in 1..1 << 4 {
    sizes = all_sizes.filter(size => (members >> (size / step - 1)) & 1 == 1)
    compiled = compile(Sizes(sizes))
    room = Toolroom(sizes, 15 * step + 20)
    for tenths in 0..150 * step {
      for under in [0, 3, 15, 68] {
        for over in [0, 2, 15, 141] {
          expect compiled.answer_within(in_tenths(tenths, under, over))
            == models_answer(room, Query { thickness: tenths, under, over, parts: 10 })
        }
      }
    }
  }
}

// The choice for 1 is a size that doesn't exist, or one that's too thick. The one for 4 leads to an
// impossible thickness.
test "choices that don't lead down to 0 are refused" {
  (microns, choice) = each((1, 3), (1, 1), (4, 2))
  var block = [u32(0); 64], choices = Choices(2, 64)
  block[microns] = u32(choice)
  choices.push(block)
  forged = Table { sizes: Sizes([5, 3]), repeat_point: 13, choices }
  expect forged.answer(nat(microns)) fails BadChoice {}
  expect forged.answer_within(within(microns, 0, 1)) fails BadChoice {}
}
