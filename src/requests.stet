// What a query asks for: a thickness, and how far from it a stack may be. All of it is in microns.
import big { Nat }

pub data Tolerance { under: Nat, over: Nat }

pub data Request { microns: Nat, tolerance: Tolerance }

// Whether a stack of this thickness is in the request's range.
pub spec fn Request.allows(self, made: Int) -> Bool {
  @microns.value() - @tolerance.under.value() <= made <= @microns.value() + @tolerance.over.value()
}

pub fn Request.is_exact(self) -> Bool { @tolerance.under.is_zero() and @tolerance.over.is_zero() }

// The range stops at 0.
pub fn Request.low(self) -> Nat { @microns.checked_sub(@tolerance.under) else Nat.zero() }

pub fn Request.high(self) -> Nat { @microns.add(@tolerance.over) }
