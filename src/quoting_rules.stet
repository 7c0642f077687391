// How bytes have to be written, for the claims in quoting.stet. Each function there has a spec
// here, with _spec after its name. None of this runs.
part of quoting

// A mount point or PATH is in $'…' if it has a byte in octal, or an ASCII character that isn't
// plain.
pub spec fn pastable_spec(place: Place) -> [u8] {
  path = place.path()
  is_plain = with_octal_spec(path, 0) == path and every byte in path {
    byte >= 128
      or byte is 'a'..='z' | 'A'..='Z' | '0'..='9' | ' '
      or byte is '/' | '.' | '_' | '-' | '+' | ',' | ':' | '=' | '@' | '%'
  }

  if is_plain {
    printable_spec(path)
  } else {
    "$'" + with_octal_spec(path, 0).replace("'", "\\047") + "'"
  }
}

// A field as it's shown: each byte that's unsafe to print is in octal, and one with a space is
// quoted.
pub spec fn printable_spec(field: [u8]) -> [u8] {
  if field.has(' ') { "\"" + with_octal_spec(field, 0) + "\"" } else { with_octal_spec(field, 0) }
}

spec fn with_octal_spec(field: [u8], at: Int) -> [u8] {
  decreases field.size - at

  if not 0 <= at < field.size { return "" }
  if field.decode_char(at) is some((char, size))
      and not char.is_unsafe_to_print()
      and char is not '\\' | '"' {
    "{char}" + with_octal_spec(field, at + size)
  } else {
    "\\" + Int(field[at]).to_radix(8, 3) + with_octal_spec(field, at + 1)
  }
}
