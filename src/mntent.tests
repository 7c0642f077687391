// These tests call the real C library, in its sandbox.

fn fields(line: Str) -> Text? {
  entry = try Mntent.parse_line(line)
  [entry.source, entry.mount_point, entry.filesystem_type, entry.options].join("|").utf8_lossy()
}

test fields {
  "/dev/sda1 /data ext4 rw,noatime 0 0" => "/dev/sda1|/data|ext4|rw,noatime"
  "  a\t/b \t c  d"                     => "a|/b|c|d"
  `a /my\040disk\011\012\134 c d 0 0`   => "a|/my disk\t\n\\|c|d"
  "/dev/sda1 /da"                       => "/dev/sda1|/da||"
  "/dev/sda1"                           => "/dev/sda1|||"
  ""                                    => none
  " \t"                                 => none
  " # a /b c d 0 0"                     => none
}

test "a long line comes back whole" {
  options = "x".repeat(each(1, 1023, 4096, 100_000))
  expect fields("a /b c {options}") == "a|/b|c|{options}"
}

test "any line gives fields that fit inside it" (bytes: List<u8>) {
  line = bytes.filter(byte => byte != 0 and byte != '\n')
  expect (Mntent.parse_line(line)?.total_size() else 0) <= line.size
}
