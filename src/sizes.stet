// A toolroom's shim sizes.
import bytes { Bytes }

// A kilometer. The search counts a stack's pieces in 32 bits, which is enough for sizes up to this.
pub const max_size = 1_000_000_000

// A shim's thickness, in microns or in steps.
pub type ShimSize = Int where 1 <= it <= max_size

// Every stack is a multiple of the sizes' greatest common divisor, which is called the step. So the
// search and the table count in steps, and spend nothing on the thicknesses in between.
pub type Sizes {
  pub readonly step: ShimSize,  // in microns
  pub readonly in_steps: List<ShimSize>,
}
  claim is_thickest_first(@in_steps)

pub Sizes is Bytes

pub spec fn is_thickest_first(sizes: [ShimSize]) -> Bool {
  sizes.size > 0 and every i in 1..sizes.size { sizes[i] < sizes[i - 1] and sizes[i] < sizes[0] }
}

// What `Sizes.new` guarantees of the sizes in steps, since its step is the greatest there is.
pub spec fn has_no_common_divisor(sizes: [ShimSize]) -> Bool {
  every divisor in 2..=max_size { not divides_all(divisor, sizes) }
}

pub spec fn divides_all(divisor: Int, sizes: [ShimSize]) -> Bool {
  divisor > 0 and every size in sizes { size % divisor == 0 }
}

pub spec fn Sizes.has(self, microns: Int) -> Bool {
  any size in @in_steps { size * @step == microns }
}

// Whether these are the given sizes, with none left out and none added.
pub spec fn Sizes.are(self, microns: [ShimSize]) -> Bool {
  (every size in microns { @has(size) }) and every size in @in_steps {
    any given in microns { given == size * @step }
  }
}

// The sizes may come in any order, and more than once.
pub fn Sizes.new(microns: [ShimSize]) -> Sizes {
  require microns.size > 0
  claim result.are(microns)
  claim has_no_common_divisor(result.in_steps)
  claim never panics
  claim terminates

  step = common_divisor(microns)
  scaled = microns.map(size => ShimSize(size / step))
  spec unsorted = scaled
  var in_steps = scaled.sorted()
  in_steps.dedup()
  in_steps.reverse()
  prove every size in in_steps { unsorted.has(size) }
  prove every divisor in 2..=max_size { not divides_all(divisor, in_steps) } by {
    if divides_all(divisor, in_steps) { larger_step(microns, unsorted, step, divisor) }
  }

  Sizes { step, in_steps }
}

pub fn Sizes.in_microns(self) -> List<Int> { @in_steps.map(size => size * @step) }

fn common_divisor(sizes: [ShimSize]) -> ShimSize {
  require sizes.size > 0
  claim divides_all(result, sizes)
  claim every other in 1..=max_size {
    if divides_all(other, sizes) { result % other == 0 }
  }

  var divisor = sizes[0]
  for size in sizes { divisor = divisor.gcd(size) }
  divisor
}

// A common divisor of the sizes in steps would have made a larger step.
proof fn larger_step(microns: [ShimSize], scaled: [ShimSize], step: Int, divisor: Int) {
  require microns.size == scaled.size > 0, step > 0, divisor > 1, divides_all(divisor, scaled)
  require every i in 0..microns.size { scaled[i] * step == microns[i] }
  claim divides_all(divisor * step, microns)
    and divisor * step <= max_size
    and step % (divisor * step) != 0
}
