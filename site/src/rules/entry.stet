// Reads a whole number that someone has typed. It may have commas where the map would show them.
pub fn whole_number(typed: Str) -> Int? {
  text = typed.trim()
  number = try text.replace(",", "").to_int()
  if text.has(',') and text != number.with_commas() { none } else { number }
}

test whole_number {
  " -40 " => some(-40)
  "2,860" => some(2860)
  "28,6"  => none
  "2.5"   => none
  ""      => none
}
