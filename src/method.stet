// What the analyst chooses about how sets are combined. These rules are only told a set's size, so
// they can't depend on who in it has which label or pay.

// Van Elteren's weights are 1 / (size + 1). They're multiplied by this and rounded, since the exact
// count needs whole numbers, and small ones.
pub const weight_scale = 120

pub type MaxSet = Int where it >= 2

pub data Method { is_weighted: Bool = false, max_set: MaxSet? = none }

pub fn Method.is_too_large(self, size: Size) -> Bool { @max_set is some(limit) and size > limit }

pub fn Method.weight(self, size: Size) -> Int {
  claim if not @is_weighted { result == 1 }

  // It's the nearest whole number to 120 / (size + 1), with halves going up, unless that's 0.
  claim if @is_weighted {
    240 < (2 * result + 1) * (size + 1) and (result == 1 or (2 * result - 1) * (size + 1) <= 240)
  }

  // No weight erases a set's gap or turns it around.
  claim result >= 1

  if not @is_weighted { return 1 }
  max((2 * weight_scale + size + 1) / (2 * (size + 1)), 1)
}
