// What the tables that are printed have in common. A number that isn't known is an empty cell.
internal spec fn digits_for(number: Int?) -> [u8] {
  if number is some(known) { signed_decimal(known) } else { [] }
}

internal fn cell(number: Int?) -> Text {
  if number is some(known) { "{known}" } else { "" }
}
