// The terms in which the comparison's loops are described.
part of marks

spec fn is_excessive(
  sheet: [u16],
  below: [u16],
  x: Int,
  y: Int,
  backward: fn(u16, u16, u16, u16) -> u16,
) -> Bool {
  backward(
    damage_at(sheet, x, y),
    damage_at(sheet, x - 1, y),
    damage_at(sheet, x, y - 1),
    damage_at(below, x, y),
  ) != 0
}
