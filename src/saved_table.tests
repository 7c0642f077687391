// These tests call the real C library, in its sandbox.

// Lists each mount as LINE:POINT, and then each warning as LINE:FLAW.
fn summary(contents: Str) -> Text {
  saved = SavedTable.read(contents)
  mounts = saved.mounts.map(mount => "{mount.line_number}:{mount.place.path().utf8_lossy()}")
  warnings = saved.warnings.map(warning => "{warning.line_number}:{warning.flaw.name}")
  (mounts + warnings).join(" ")
}

test summary {
  "a / c d 0 0\n\n # note\nb /b/ c d 1 2\n" => "1:/ 4:/b"
  "a / c d 0 0\r\n\r\nb /b c d 0 0\r\n"     => "1:/ 3:/b"
  "a /my\\040disk c d 0 0\n"                => "1:/my disk"
  "a /b\rc c d 0 0\n"                       => "1:/b\rc"
  "a\nb /b c d 0 0\n"                       => "2:/b 1:no_mount_point"
  "/dev/sdb1 ext4 rw 0 0\n"                 => "1:relative_mount_point"
  "/dev/sda1 on / type ext4 (rw)\n"         => "1:relative_mount_point"
  "a /data\n"                               => "1:ends_at_mount_point"
  "a /data ex\n"                            => "1:/data 1:missing_fields"
  "a /data ext4 rw 0\n"                     => "1:/data 1:missing_fields"
  "a /data old ext4 rw 0 0\n"               => "1:stray_fields"
  "a /data ext4 rw 0 0 0\n"                 => "1:stray_fields"
  "a /data 1 2 3 4 5 6\n"                   => "1:stray_fields"
  "a /data ext4 rw 0 x\n"                   => "1:stray_fields"
  "a /data old ext4 rw\n"                   => "1:stray_fields"
  "a /datatmpfs /tmp tmpfs rw 0 0\n"        => "1:stray_fields"
  "a /data 0 rw 0 0\n"                      => "1:stray_fields"
  "a /data #x rw 0 0\n"                     => "1:stray_fields"
  "a /data 9p rw 0 0\nb /b -1 rw 0 0\nc /c x# rw 0 0\n" => "1:/data 2:/b 3:/c"
  "a data 0 0\n"                            => "1:relative_mount_point"
  "a /data\0base c d 0 0\n"                 => "1:zero_byte"
  "# note\0\0a /b c d 0 0\n"                => "1:zero_byte"
  "a /b c d 0 0"                            => "1:/b 1:no_line_ending"
  "a /b c d 0 0\n# no"                      => "1:/b 2:no_line_ending"
  "# /data tmpfs rw 0 0\n"                  => "1:doubtful_comment"
  " \t#x\t/\n"                              => "1:doubtful_comment"
  "## /etc/mtab, saved on Monday\n"         => "1:doubtful_comment"
  "#x /mnt tmpfs rc /data xfs rw 0 0\n"     => "1:doubtful_comment"
  "#x /data\0\n"                            => "1:zero_byte"
  "#x\n#x data /b c 0 0\n"                  => ""
  "# /data tmpfs rw\n"                      => ""
  "# a /data tmpfs rw 0 0\n"                => ""
  "# /proc/mounts as saved at boot\n"       => ""
  "# saved on January 6 2027\n"             => ""
  "a /data fuse./bin/x rw 0 0\n"            => "1:/data"
  "auto.net /net autofs rw,ignore 0 0\n"    => "1:passed_over"
}

test "a table with no mounts is incomplete" {
  expect not SavedTable.read(each("", "\n", "# note\n")).is_complete()
}

test "a line that the C library can't hold is left out" {
  saved = SavedTable.read("a /b c d 0 0\na /bc c d 0 0\n", max_line_bytes: 12)
  expect saved.mounts.map(mount => mount.line_number) == [1]
  expect saved.warnings == [Warning { line_number: 2, flaw: :too_long, is_replayed: false }]
}

const whole_line = `/dev/sdb1 /database\040old ext4 rw,noatime 0 2`

test "wherever a line is cut, there's a warning and no false mount point" {
  cut = whole_line[..each(1..whole_line.size)]
  saved = SavedTable.read("root / ext4 rw 0 0\n{cut}" + each("", "\n", "\nlast / ext4 rw 0 0\n"))
  expect not saved.is_complete()
  expect saved.mounts.all(mount => mount.place.is_root() or mount.place.path() == "/database old")
}

test "a line that's cut after its source and runs into the next is left out" {
  cut = whole_line[..each("/dev/sdb1 ".size..=whole_line.size)]
  saved = SavedTable.read(cut + each("/dev/sdc1 /data xfs rw 0 0\n", "tmpfs /tmp tmpfs rw 0 0\n"))
  expect saved.mounts.is_empty()
  expect saved.warnings.map(warning => (warning.line_number, warning.is_replayed)) == [(1, false)]
}

test "wherever two lines are cut and run together, no mount point is made up" {
  next_line = each("/dev/sdc1", "tmpfs", "nas:/", "7", "") + " /tank xfs rw 0 0"
  for first_end in 0..=whole_line.size {
    for next_end in 0..=next_line.size {
      for mount in SavedTable.read("{whole_line[..first_end]}{next_line[..next_end]}\n").mounts {
        expect mount.place.path().utf8_lossy() is "/database old" | "/tank"
      }
    }
  }
}

test "a mount point is never trusted if only numbers or a comment are left after it" (
  dump: u64,
  fsck: u64,
  note: Text,
) {
  comment = "#" + note.replace("\n", " ").replace("\0", " ")
  endings = [
    "{dump} {fsck}",
    "{fsck}",
    "0{dump}{fsck}",
    comment,
    "{dump} {fsck} {comment}",
    "# a 0 0",
  ]
  cut = whole_line[..each("/dev/sdb1 /".size..=`/dev/sdb1 /database\040old`.size)]
  for ending in endings {
    for gap in [" ", "\t", "  "] {
      saved = SavedTable.read("{cut}{gap}{ending}\n")
      expect saved.mounts.is_empty()
      expect saved.warnings == [Warning { line_number: 1, flaw: :stray_fields, is_replayed: false }]
    }
  }
}

test "whatever a mount's source, it's replayed or the verdict is incomplete" {
  // The kernel writes a blank or a line ending in octal, and any other first byte may be bare.
  first = [u8(each(1..256))].filter(byte => byte is not ' ' | '\t' | '\n')
  source = concat([first, each("", "name", "/dev/sdb1")])
  saved = SavedTable.read(concat(["root / ext4 rw 0 0\n", source, " /data tmpfs rw 0 0\n"]))
  is_replayed = saved.mounts.any(mount => mount.source == source and mount.place.path() == "/data")
  expect is_replayed == saved.is_complete()
}

test "any bytes can be read, and each line is accounted for" (lines: List<List<u8>>) {
  contents = lines.join("\n")
  saved = SavedTable.read(contents)
  for at, line in contents.lines() {
    is_listed = saved.mounts.any(mount => mount.line_number == at + 1)
      or saved.warnings.any(warning => warning.line_number == at + 1)
    expect is_listed or line.trim().is_empty() or line.trim().starts_with("#")
  }
}
