// The rule for healing, in the two forms that are needed. turns asks `heals` about one damage, and
// backward holds whole rows of scores against a Ceiling. backward.only_healing_is_excused proves
// that the two agree.
import ./numbers { NumberType, Value }

// `bonus` is the number of the element that's met.
pub inline fn heals(bonus: Value, damage: Int, has_overflow: Bool) -> Bool {
  bonus < 0 and damage <= 0 and not has_overflow
}

// A combination that doesn't overflow heals if its score is at most this, which is a damage of 0.
pub data Ceiling { score: u32 }

// Returns none if an element with this number never heals.
pub fn ceiling_for(bonus: Value, number_type: NumberType) -> Ceiling? {
  if bonus < 0 { Ceiling { score: u32(-number_type.low) } } else { none }
}
