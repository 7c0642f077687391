// Writes a table's bytes so that they're safe to print, and a place so that it's safe to paste.
part quoting_rules

import ./places { Place }

// The ASCII characters that aren't known to be safe in bash.
const shell_specials =
  ascii_set_where(byte => not (byte.is_letter() or byte.is_digit() or " /._-+,:=@%".has(byte)))

// The operator pastes a place into bash as root, so it has to be one word that runs nothing. Of
// bash's quotes, only $'…' decodes octal and expands nothing.
pub fn pastable(place: Place) -> Text {
  claim result == pastable_spec(place)

  path = place.path()
  text = with_octal(path)
  if text.bytes == path and not path.any(byte => shell_specials.has(byte)) {
    return if path.has(' ') { "\"{text}\"" } else { text }
  }

  "$'" + text.replace("'", `\047`) + "'"
}

pub fn printable(field: [u8]) -> Text {
  claim result == printable_spec(field)

  text = with_octal(field)
  if field.has(' ') { "\"{text}\"" } else { text }
}

// Anyone who can mount chooses these bytes, so they mustn't forge a line or drive the terminal.
// Escapes are in octal, as they are in the table.
fn with_octal(field: [u8]) -> Text {
  claim result == with_octal_spec(field, 0)

  var text = "", at = 0
  while at < field.size {
    invariant text + with_octal_spec(field, at) == with_octal_spec(field, 0)

    if field.decode_char(at) is some((char, size))
        and not char.is_unsafe_to_print()
        and char is not '\\' | '"' {
      text.push_char(char)
      at += size
    } else {
      text.add("\\{Int(field[at]).to_radix(8, 3)}")
      at += 1
    }
  }

  text
}
