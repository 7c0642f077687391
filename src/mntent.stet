// Splits a line of a mount table with the GNU C library's getmntent_r. mntent.c answers the port.

// getmntent_r takes its buffer's size as a C int, and the buffer also holds a closing zero byte.
pub const max_line_bytes = 0x7fff_ffff - 1

// The fields of a line, with escapes such as \040 decoded. A field that the line lacks is empty.
pub data Entry {
  source: List<u8>,
  mount_point: List<u8>,
  filesystem_type: List<u8>,
  options: List<u8>,
}

pub fn Entry.total_size(self) -> Int {
  @source.size + @mount_point.size + @filesystem_type.size + @options.size
}

pub port Mntent {
  // Takes one line, without its ending. Returns none if the library passes over it, as it does a
  // blank line, a comment, or an autofs mount with the option `ignore`.
  parse_line(line: [u8]) readonly -> Entry?
    // The library would silently drop whatever follows a zero byte, or doesn't fit its buffer.
    require not line.has(0) and line.size <= max_line_bytes
    guarded claim if result is some(entry) { entry.total_size() <= line.size }
}
