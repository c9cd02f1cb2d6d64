// Reads a sum as the committee types it, for a budget or an estimate.

// A comma that's out of place is refused, since "500,00" may well have lost a digit.
pub fn read_pounds(typed: Str) -> Int? {
  sum = (typed.trim().strip_prefix("£") else typed).trim()
  digits = sum.replace(",", "")
  if sum != digits and sum != digits.with_commas() { return none }
  digits.to_int()
}
