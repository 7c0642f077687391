// These tests call the real C library, in its sandbox.

fn fields(line: Str) -> Text? {
  entry = try Mntent.parse_line(line)
  [entry.source, entry.mount_point, entry.filesystem_type, entry.options].join("|").utf8_lossy()
}

test fields {
  "/dev/sda1 /data ext4 rw,noatime 0 0" => "/dev/sda1|/data|ext4|rw,noatime"
  "  a\t/b \t c  d"                     => "a|/b|c|d"
  `a /my\040disk\011\012\134 c d 0 0`   => "a|/my disk\t\n\\|c|d"
  "/dev/sda1 /da"                       => "/dev/sda1|/da||"
  "/dev/sda1"                           => "/dev/sda1|||"
  ""                                    => none
  " \t"                                 => none
  " # a /b c d 0 0"                     => none
}

test "a long line comes back whole" {
  options = "x".repeat(each(1, 1023, 4096, 100_000))
  expect fields("a /b c {options}") == "a|/b|c|{options}"
}

test "any line gives fields that fit inside it" (bytes: List<u8>) {
  line = bytes.filter(byte => byte != 0 and byte != '\n')
  expect (Mntent.parse_line(line)?.total_size() else 0) <= line.size
}

// The kernel writes these four bytes in octal.
fn as_written(field: [u8]) -> List<u8> {
  field.flat_map(byte => match byte {
    ' ' | '\t' | '\n' | '\\' => concat(["\\", Int(byte).to_radix(8, 3)])
    else => [byte]
  })
}

// A field can't be empty or hold a zero byte.
fn as_field(bytes: [u8]) -> List<u8> { concat(["x", bytes.filter(byte => byte != 0)]) }

test "any fields come back as the kernel wrote them" (
  source: List<u8>,
  mount_point: List<u8>,
  filesystem_type: List<u8>,
  options: List<u8>,
) {
  entry = Entry {
    source: as_field(source),
    mount_point: as_field(mount_point),
    filesystem_type: as_field(filesystem_type),
    options: as_field(options),
  }

  written = [entry.source, entry.mount_point, entry.filesystem_type, entry.options]
    .map(field => as_written(field))
    .join(each(" ", "\t", " \t "))
  expect Mntent.parse_line(concat([written, each("", " 0 0")])) == entry
}

test "each byte of a mount point comes back" {
  mount_point: List<u8> = ['/', u8(each(1..256))]
  line = concat(["a ", as_written(mount_point), " c d 0 0"])
  expect Mntent.parse_line(line)?.mount_point == mount_point
}

test "a long mount point at the end of its line comes back whole" {
  mount_point = "/" + "x".repeat(each(1, 1023, 4096, 100_000))
  expect fields("a {mount_point}") == "a|{mount_point}||"
}
