// Reads a saved mount table into the mounts that can be trusted, and warnings about the rest.
import ./mntent { Entry, Mntent }
import ./places { Place }
import ./replay { Mount }

pub table Flaw         | message: Str {
  zero_byte            | "holds a zero byte, so it may have been cut short"
  may_be_entry         | "reads as a comment, but may be a mount whose source starts with #"
  too_long             | "is longer than the C library can read"
  passed_over          | "is passed over by the C library, as an autofs mount marked \"ignore\" is"
  no_mount_point       | "has no mount point"
  relative_mount_point | "has no mount point that starts with /"
  ends_at_mount_point  | "ends at its mount point, which may have been cut short"
  stray_fields         | "has stray fields, so its mount point may have been split or cut short"
  missing_fields       | "lacks its last fields, so it may have been cut short"
  no_line_ending       | "has no line ending, so the table may have been cut short there"
}

// `is_replayed` says that the line's mount was used all the same.
pub data Warning { line_number: Int, flaw: Flaw, is_replayed: Bool }

pub data SavedTable { mounts: List<Mount>, warnings: List<Warning> }

// A machine always has a mount, so a table with none is a failed copy.
pub fn SavedTable.is_complete(self) -> Bool { @warnings.is_empty() and not @mounts.is_empty() }

// What one line gave. A blank line or a plain comment gives neither.
data Reading { mount: Mount? = none, flaw: Flaw? = none }

const blanks = ascii_set(" \t")  // getmntent_r splits a line at these alone.
const named_field_count = 4
const whole_field_count = 6  // Two numbers, for dump and fsck, follow the named fields.

// Whether a line has to be accounted for. One that reads as a comment does if it could start with a
// source and a mount point. A source of # alone is let off, since that's how most comments start.
spec fn may_be_mount(line: [u8]) -> Bool {
  words = line.split_where(byte => byte is ' ' | '\t').filter(word => word.size > 0)
  not is_blank_or_comment(line)
    or (words.size >= 2 and words[0] != "#" and words[1].starts_with("/"))
}

// The mounts that some lines gave, in order.
spec fn mounts_from(reads: [CallOf<read_line>]) -> [Mount] {
  reads.filter_map(call => call.result?.mount)
}

// The warnings that some lines gave, in order.
spec fn warnings_from(reads: [CallOf<read_line>]) -> [Warning] {
  last = reads.last() else return []
  earlier = warnings_from(reads[..reads.size - 1])
  reading = last.result else return earlier
  flaw = reading.flaw else return earlier
  line_number = Size.of(reads.size) else return earlier
  earlier + [Warning { line_number, flaw, is_replayed: reading.mount is not none }]
}

// Whether `warnings` are those that the lines gave, and then one for a missing last line ending.
spec fn are_warnings_of(
  warnings: [Warning],
  reads: [CallOf<read_line>],
  lacks_ending: Bool,
) -> Bool {
  if not lacks_ending { return warnings == warnings_from(reads) }
  final = warnings.last() else return false
  warnings == warnings_from(reads) + [final]
    and final.flaw is :no_line_ending
    and final.line_number == reads.size
    and final.is_replayed == (reads.last()?.result?.mount is not none)
}

pub fn SavedTable.read(contents: [u8], max_line_bytes: Int = mntent.max_line_bytes) -> SavedTable {
  // Each line is read once, in order, under its own number.
  claim read_line.calls.size == contents.line_list().size
  claim before read_line(line, number, limit) {
    number == read_line.calls.size + 1
      and contents.line_list().get(number - 1) == line
      and limit == max_line_bytes
  }

  // Every line's mount and warning is kept, and the only other warning is for a missing last
  // ending.
  claim result.mounts == mounts_from(read_line.calls)
  claim are_warnings_of(
    result.warnings,
    read_line.calls,
    contents.size > 0 and not contents.ends_with("\n"),
  )

  // So a later mount is one on a later line, and no entry is dropped silently.
  claim every at in 1..result.mounts.size {
    result.mounts[at - 1].line_number < result.mounts[at].line_number
  }

  claim every at, line in contents.line_list() {
    not may_be_mount(line)
      or result.mounts.any(mount => mount.line_number == at + 1)
      or result.warnings.any(warning => warning.line_number == at + 1)
  }

  var saved = SavedTable { mounts: [], warnings: [] }
  lines = contents.lines()
  for at, line in lines {
    invariant read_line.calls.size == at

    // The warning for a missing line ending is only added after the last line.
    invariant are_warnings_of(
      saved.warnings,
      read_line.calls,
      at == lines.size and at > 0 and not contents.ends_with("\n"),
    )

    line_number = at + 1
    Reading { mount, flaw } = read_line(line, line_number, max_line_bytes)
    is_replayed = mount is not none
    if mount is some(trusted) { saved.mounts.push(trusted) }
    if flaw is some(found) {
      saved.warnings.push(Warning { line_number, flaw: found, is_replayed })
    }

    if line_number == lines.size and not contents.ends_with("\n") {
      saved.warnings.push(Warning { line_number, flaw: :no_line_ending, is_replayed })
    }
  }

  saved
}

fn read_line(line: [u8], line_number: Int, max_line_bytes: Int) -> Reading {
  // No entry is dropped silently.
  claim result.mount is not none or result.flaw is not none or not may_be_mount(line)
  claim if result.mount is some(mount) { mount.line_number == line_number }

  // Any other line goes whole to the C library, and what comes back is judged by `check_entry`.
  claim if line.has(0) {
    result == Reading { flaw: :zero_byte }
  } else if is_blank_or_comment(line) {
    result == Reading { flaw: if is_shaped_like_entry(line) { :may_be_entry } else { none } }
  } else if line.size > max_line_bytes {
    result == Reading { flaw: :too_long }
  } else {
    any Mntent.parse_line(given) returned answer {
      given == line
        and result == match answer {
          some(entry) => check_entry(entry, words_of(line), line_number)
          none => Reading { flaw: :passed_over }
        }
    }
  }

  if line.has(0) { return Reading { flaw: :zero_byte } }
  if is_blank_or_comment(line) {
    return if is_shaped_like_entry(line) { Reading { flaw: :may_be_entry } } else { Reading {} }
  }

  if line.size > max_line_bytes { return Reading { flaw: :too_long } }

  entry = Mntent.parse_line(line) else return Reading { flaw: :passed_over }
  check_entry(entry, words_of(line), line_number)
}

fn words_of(line: [u8]) -> List<[u8]> {
  claim result == line.split_where(byte => byte is ' ' | '\t').filter(word => word.size > 0)

  line.split_where(byte => blanks.has(byte)).filter(word => not word.is_empty())
}

fn is_blank_or_comment(line: [u8]) -> Bool {
  claim result == (line.first_where(byte => byte is not ' ' | '\t') is none | some('#'))

  start = line.skip(0, blanks)
  start == line.size or line[start] == '#'
}

// Whoever mounts a filesystem may start its source with #, and older kernels write that as it is.
// Only its shape tells such a line from a comment. Most comments start with # alone, so there it
// takes the shape of a whole line.
fn is_shaped_like_entry(line: [u8]) -> Bool {
  words = words_of(line)
  [source, mount_point, ..] = words else return false
  if not mount_point.starts_with("/") { return false }
  if source != "#" { return true }

  [_, _, _, _, dump, fsck] = words else return false
  dump.to_int() is not none and fsck.to_int() is not none
}

// Whether a field could be a type. A mount point, a comment or a closing number couldn't.
spec fn may_be_type(field: [u8]) -> Bool {
  field.size > 0 and field[0] is not '/' | '#' and any byte in field { byte is not '0'..='9' }
}

// getmntent_r accepts any line. It returns an empty text for a missing field, and says nothing of
// what follows the options, so that part is judged by the line's own `words`.
fn check_entry(entry: Entry, words: [[u8]], line_number: Int) -> Reading {
  claim result.mount is not none or result.flaw is not none

  // A mount point is only trusted if another field follows it, which shows that it's whole.
  claim if result.mount is some(mount) {
    entry.filesystem_type.size > 0 and Place.parse(entry.mount_point) == mount.place
  }

  // A line is replayed exactly when a type follows its absolute mount point, and nothing but up to
  // two numbers follows its options.
  claim (result.mount is not none)
    == (entry.mount_point.starts_with("/")
      and may_be_type(entry.filesystem_type)
      and words.size <= 6
      and every at in 4..words.size { words[at].to_int() is not none })

  claim if result.mount is some(mount) {
    mount.line_number == line_number
      and mount.source == entry.source
      and mount.filesystem_type == entry.filesystem_type
      and mount.is_trigger
        == (entry.filesystem_type == "autofs"
          and any option in entry.options.parts(',') { option == "direct" or option == "offset" })
  }

  // A warning says what's really wrong.
  claim match result.flaw {
    none => true
    some(:no_mount_point) => entry.mount_point.size == 0
    some(:relative_mount_point) => entry.mount_point.size > 0 and entry.mount_point[0] != '/'
    some(:ends_at_mount_point) => entry.mount_point.size > 0 and entry.filesystem_type.size == 0
    some(:stray_fields) => (entry.filesystem_type.size > 0
        and not may_be_type(entry.filesystem_type))
      or words.size > 6
      or any at in 4..words.size { words[at].to_int() is none }
    some(:missing_fields) => words.size < 6 or entry.options.size == 0
    else => false
  }

  // A line passes without a warning exactly when it has an absolute mount point and is whole.
  claim (result.flaw is none)
    == (entry.mount_point.starts_with("/")
      and may_be_type(entry.filesystem_type)
      and entry.options.size > 0
      and words.size == 6
      and words[4..].all(word => word.to_int() is not none))

  if entry.mount_point.size == 0 { return Reading { flaw: :no_mount_point } }
  place = Place.parse(entry.mount_point) else return Reading { flaw: :relative_mount_point }

  // What reads as /data here may have been /database.
  if entry.filesystem_type.size == 0 { return Reading { flaw: :ends_at_mount_point } }

  // So it may here: if a line is cut there and runs into the next, that one's mount point lands in
  // the place of the type. If it loses its middle, a comment or a closing number does.
  if entry.filesystem_type[0] is '/' | '#' or entry.filesystem_type.all(byte => byte.is_digit()) {
    return Reading { flaw: :stray_fields }
  }

  // Or it was "/data old", with a bare space.
  numbers = words[min(named_field_count, words.size)..]
  if words.size > whole_field_count or not numbers.all(word => word.to_int() is not none) {
    return Reading { flaw: :stray_fields }
  }

  mount = Mount {
    line_number,
    source: entry.source,
    place,
    filesystem_type: entry.filesystem_type,
    is_trigger: is_trigger(entry),
  }

  is_whole = entry.options.size > 0 and words.size == whole_field_count
  Reading { mount, flaw: if is_whole { none } else { :missing_fields } }
}

// An indirect autofs mount is no trigger, since its filesystems are mounted inside it.
fn is_trigger(entry: Entry) -> Bool {
  entry.filesystem_type == "autofs"
    and entry.options.split(',').any(option => option == "direct" or option == "offset")
}
