import ./replay { Mount }
import ./report { Report }
import ./saved_table { SavedTable }
import ./shorthand { place_of }

test printable {
  "/data"                             => "/data"
  "/café"                             => "/café"
  "/my disk"                          => `"/my disk"`
  "/a\nb\t\\\""                       => `/a\012b\011\134\042`
  ['/', 0x1b, 0xff, 0xe2, 0x80, 0xae] => `/\033\377\342\200\256`
}

fn written(path: [u8]) -> Text { pastable(place_of(path)) }

test written {
  "/café_1.a-b+c,d:e=f@g%"      => "/café_1.a-b+c,d:e=f@g%"
  "/my disk"                    => `"/my disk"`
  "/my disk!"                   => `$'/my disk!'`
  "/~a"                         => `$'/~a'`
  "/'a'\\\"\n"                  => `$'/\047a\047\134\042\012'`
  ['/', 0xff, 0xe2, 0x80, 0xae] => `$'/\377\342\200\256'`
}

test "no field can put a control character in the report" (field: List<u8>) {
  expect printable(field).chars.all(char => not char.is_unsafe_to_print())
  expect written(concat(["/", field])).chars.all(char => not char.is_unsafe_to_print())
}

// What bash takes `word` for. Gives none unless it's one word, in which nothing is expanded or run.
fn pasted(word: [u8]) -> List<u8>? {
  if word.strip_prefix("$'")?.strip_suffix("'") is some(inside) {
    if inside.has('\'') { return none }
    parts = inside.split('\\').list()
    var bytes = copy parts[0]
    for part in parts[1..] {
      bytes.push(try u8.of(try (try part.slice(0, 3)).parse_digits(8)))
      bytes.extend(part[3..])
    }

    return bytes
  }

  if word.strip_prefix("\"")?.strip_suffix("\"") is some(inside) {
    return if inside.any(byte => "\"$`\\!".has(byte)) { none } else { copy inside }
  }

  if word.any(byte => " \t\n|&;()<>'\"$`\\!*?[\{~".has(byte)) { none } else { copy word }
}

// Reports that between them have every sentence that names a mount point or PATH.
fn reports_on(outer: Place, inner: Place) -> Text {
  var mounts = List<Mount>()
  for (place, source) in [(outer, "a"), (outer, "b"), (inner, "c"), (inner, "d".repeat(300))] {
    mounts.push(Mount {
      line_number: mounts.size + 1,
      source: copy source.bytes,
      place,
      filesystem_type: ['t'],
    })
  }

  [(3, outer), (3, inner), (4, inner)]
    .map(
      ((count, path)) => Report.of(
        SavedTable { mounts: copy mounts[..count], warnings: [] },
        path,
        is_rescue: true,
      ).text
    )
    .join("")
}

// Gives the word that a report has for PATH, having checked that bash takes it for that place.
fn expect_safe_word(place: Place) -> Text {
  report = Report.of(SavedTable.read(""), place).text
  (_, some(rest)) = report.cut_text("\nPath: ") else panic("the report has no PATH")
  word = rest.cut_text(", if it crosses no symbolic link\n").0
  expect pasted(word) == copy place.path()
  word
}

fn expect_safe_everywhere(name: [u8]) {
  outer = place_of(concat(["/a", name]))
  inner = place_of(concat([outer.path(), "/b", name]))
  expected = reports_on(place_of("/OUTER"), place_of("/OUTER/INNER"))
    .split_text("/OUTER/INNER")
    .map(part => part.replace("/OUTER", expect_safe_word(outer)))
    .join(expect_safe_word(inner))
  expect reports_on(outer, inner) == expected
}

test "wherever the report names a place, bash takes that for just the place" (
  name: List<u8>,
  text: Text,
) {
  // No path holds a zero byte.
  expect_safe_everywhere(name.filter(byte => byte != 0))
  expect_safe_everywhere(text.bytes.filter(byte => byte != 0))
}

test "bash takes a place for itself with any byte in it, alone or before a space or a digit" {
  for byte in 1..256 {
    for rest in ["", " ", "7"] { expect_safe_everywhere(concat([[u8(byte)], rest])) }
  }
}
