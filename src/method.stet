// What the analyst chooses about how sets are combined. These rules are only told a set's size, so
// they can't depend on who in it has which label or pay.
pub type MaxSet = Int where it >= 2

pub data Method { max_set: MaxSet? = none }

pub fn Method.is_too_large(self, size: Size) -> Bool { @max_set is some(limit) and size > limit }
