// Reads a saved mount table into the mounts that can be trusted, and warnings about the rest.
part saved_table_rules

import ./mntent { Entry, Mntent }
import ./places { Place }
import ./replay { Mount }

pub table Flaw         | message: Str {
  zero_byte            | "holds a zero byte, so it may have been cut short"
  doubtful_comment     | "reads as a comment, but may be a mount whose source starts with #"
  too_long             | "is longer than the C library can read"
  passed_over          | "is passed over by the C library, as an autofs mount marked \"ignore\" is"
  no_mount_point       | "has no mount point"
  relative_mount_point | "has no mount point that starts with /"
  ends_at_mount_point  | "ends at its mount point, which may have been cut short"
  stray_fields         | "has stray fields, so its mount point may have been split or cut short"
  missing_fields       | "lacks its last fields, so it may have been cut short"
  no_line_ending       | "has no line ending, so the table may have been cut short there"
}

// `is_replayed` says that the line's mount was used all the same.
pub data Warning { line_number: Int, flaw: Flaw, is_replayed: Bool }

pub data SavedTable { mounts: List<Mount>, warnings: List<Warning> }

// A machine always has a mount, so a table with none is a failed copy.
pub fn SavedTable.is_complete(self) -> Bool { @warnings.is_empty() and not @mounts.is_empty() }

// What one line gave. A blank line or a plain comment gives neither.
data Reading { mount: Mount? = none, flaw: Flaw? = none }

const blanks = ascii_set(" \t")  // getmntent_r splits a line at these alone.
const named_field_count = 4
const whole_field_count = 6  // Two numbers, for dump and fsck, follow the named fields.

// Only a test passes `max_line_bytes`, to try a line that's too long without making one of 2 GiB.
pub fn SavedTable.read(contents: [u8], max_line_bytes: Int = mntent.max_line_bytes) -> SavedTable {
  // Each line is read once, in order, under its own number.
  claim read_line.calls.size == contents.line_list().size
  claim before read_line(line, number, limit) {
    number == read_line.calls.size + 1
      and contents.line_list().get(number - 1) == line
      and limit == max_line_bytes
  }

  // Every line's mount and warning is kept, and the only other warning is for a missing last
  // ending.
  claim result.mounts == mounts_from(read_line.calls)
  claim are_warnings_of(
    result.warnings,
    read_line.calls,
    contents.size > 0 and not contents.ends_with("\n"),
  )

  // So a later mount is one on a later line, and no entry is dropped silently.
  claim every at in 1..result.mounts.size {
    result.mounts[at - 1].line_number < result.mounts[at].line_number
  }

  claim every at, line in contents.line_list() {
    not must_be_accounted_for(line)
      or result.mounts.any(mount => mount.line_number == at + 1)
      or result.warnings.any(warning => warning.line_number == at + 1)
  }

  var saved = SavedTable { mounts: [], warnings: [] }
  lines = contents.lines()
  for at, line in lines {
    invariant read_line.calls.size == at

    // The warning for a missing line ending is only added after the last line.
    invariant are_warnings_of(
      saved.warnings,
      read_line.calls,
      at == lines.size and at > 0 and not contents.ends_with("\n"),
    )

    line_number = at + 1
    Reading { mount, flaw } = read_line(line, line_number, max_line_bytes)
    is_replayed = mount is not none
    if mount is some(trusted) { saved.mounts.push(trusted) }
    if flaw is some(found) {
      saved.warnings.push(Warning { line_number, flaw: found, is_replayed })
    }

    if line_number == lines.size and not contents.ends_with("\n") {
      saved.warnings.push(Warning { line_number, flaw: :no_line_ending, is_replayed })
    }
  }

  saved
}

fn read_line(line: [u8], line_number: Int, max_line_bytes: Int) -> Reading {
  // No entry is dropped silently.
  claim result.mount is not none or result.flaw is not none or not must_be_accounted_for(line)
  claim if result.mount is some(mount) { mount.line_number == line_number }

  // Any other line goes whole to the C library, and what comes back is judged by `check_entry`.
  claim if line.has(0) {
    result == Reading { flaw: :zero_byte }
  } else if is_blank_or_comment(line) {
    result == Reading { flaw: if is_doubtful_comment(line) { :doubtful_comment } else { none } }
  } else if line.size > max_line_bytes {
    result == Reading { flaw: :too_long }
  } else {
    any Mntent.parse_line(given) returned answer {
      given == line
        and result == match answer {
          some(entry) => check_entry(entry, words_of(line), line_number)
          none => Reading { flaw: :passed_over }
        }
    }
  }

  if line.has(0) { return Reading { flaw: :zero_byte } }
  if is_blank_or_comment(line) {
    return if is_doubtful_comment(line) { Reading { flaw: :doubtful_comment } } else { Reading {} }
  }

  if line.size > max_line_bytes { return Reading { flaw: :too_long } }

  entry = Mntent.parse_line(line) else return Reading { flaw: :passed_over }
  check_entry(entry, words_of(line), line_number)
}

fn words_of(line: [u8]) -> List<[u8]> {
  claim result == line.split_where(byte => byte is ' ' | '\t').filter(word => word.size > 0)

  line.split_where(byte => blanks.has(byte)).filter(word => not word.is_empty())
}

fn is_blank_or_comment(line: [u8]) -> Bool {
  claim result == (line.first_where(byte => byte is not ' ' | '\t') is none | some('#'))

  start = line.skip(0, blanks)
  start == line.size or line[start] == '#'
}

// Whether a line that reads as a comment may really be a mount. Whoever mounts a filesystem may
// start its source with #, and older kernels write that as it is. An absolute path after `#NAME` is
// enough to raise the doubt. Most comments start with # alone, so there it takes the shape of a
// whole line.
fn is_doubtful_comment(line: [u8]) -> Bool {
  words = words_of(line)
  [source, mount_point, ..] = words else return false
  if not mount_point.starts_with("/") { return false }
  if source != "#" { return true }

  [_, _, _, _, dump, fsck] = words else return false
  dump.to_int() is not none and fsck.to_int() is not none
}

// getmntent_r accepts any line. It returns an empty text for a missing field, and says nothing of
// what follows the options, so that part is judged by the line's own `words`.
fn check_entry(entry: Entry, words: [[u8]], line_number: Int) -> Reading {
  // A sound line is replayed, and it passes without a warning unless it lacks its last fields.
  claim (result.mount is not none) == is_sound(entry, words)
  claim (result.flaw is none) == (is_sound(entry, words) and not lacks_last_fields(entry, words))
  claim result.mount is not none or result.flaw is not none
  claim if result.flaw is some(flaw) { has_flaw(entry, words, flaw) }

  // A mount point is only trusted if another field follows it, which shows that it's whole.
  claim if result.mount is some(mount) {
    entry.filesystem_type.size > 0 and Place.parse(entry.mount_point) == mount.place
  }

  claim if result.mount is some(mount) {
    mount.line_number == line_number
      and mount.source == entry.source
      and mount.filesystem_type == entry.filesystem_type
      and mount.is_trigger
        == (entry.filesystem_type == "autofs"
          and any option in entry.options.parts(',') { option == "direct" or option == "offset" })
  }

  if entry.mount_point.is_empty() { return Reading { flaw: :no_mount_point } }
  place = Place.parse(entry.mount_point) else return Reading { flaw: :relative_mount_point }

  // A line that stops at /data may have gone on to say /database.
  if entry.filesystem_type.is_empty() { return Reading { flaw: :ends_at_mount_point } }
  if is_stray_type(entry.filesystem_type) or has_stray_ending(words) {
    return Reading { flaw: :stray_fields }
  }

  mount = Mount {
    line_number,
    source: entry.source,
    place,
    filesystem_type: entry.filesystem_type,
    is_trigger: is_trigger(entry),
  }

  is_whole = entry.options.size > 0 and words.size == whole_field_count
  Reading { mount, flaw: if is_whole { none } else { :missing_fields } }
}

// Whether some other field has landed in the place of the type, which shows that the mount point
// before it may have been cut short. If the line ran into the next, it's that one's mount point or
// a comment. If the line lost its middle, it's a closing number.
fn is_stray_type(field: [u8]) -> Bool {
  field.starts_with("/") or field.starts_with("#") or field.all(byte => byte.is_digit())
}

// Whether anything but up to two numbers follows the options. A bare space in the mount point, as
// in "/data old", has that effect, since it pushes each later field along by one.
fn has_stray_ending(words: [[u8]]) -> Bool {
  numbers = words[min(named_field_count, words.size)..]
  words.size > whole_field_count or not numbers.all(word => word.to_int() is not none)
}

// An indirect autofs mount is no trigger, since its filesystems are mounted inside it.
fn is_trigger(entry: Entry) -> Bool {
  entry.filesystem_type == "autofs"
    and entry.options.split(',').any(option => option == "direct" or option == "offset")
}
