// What reading a table has to do, for the claims in saved_table.stet. None of this runs.
part of saved_table

// The mounts that some lines gave, in order.
spec fn mounts_from(reads: [CallOf<read_line>]) -> [Mount] {
  reads.filter_map(call => call.result?.mount)
}

// The warnings that some lines gave, in order.
spec fn warnings_from(reads: [CallOf<read_line>]) -> [Warning] {
  last = reads.last() else return []
  earlier = warnings_from(reads[..reads.size - 1])
  reading = last.result else return earlier
  flaw = reading.flaw else return earlier
  line_number = Size.of(reads.size) else return earlier
  earlier + [Warning { line_number, flaw, is_replayed: reading.mount is not none }]
}

// Whether `warnings` are those that the lines gave, and then one for a missing last line ending.
spec fn are_warnings_of(
  warnings: [Warning],
  reads: [CallOf<read_line>],
  lacks_ending: Bool,
) -> Bool {
  if not lacks_ending { return warnings == warnings_from(reads) }
  final = warnings.last() else return false
  warnings == warnings_from(reads) + [final]
    and final.flaw is :no_line_ending
    and final.line_number == reads.size
    and final.is_replayed == (reads.last()?.result?.mount is not none)
}

// Whether a line has to give a mount or a warning. One that reads as a comment does if it could
// start with a source and a mount point. A source of # alone is let off, since that's how most
// comments start.
spec fn must_be_accounted_for(line: [u8]) -> Bool {
  words = line.split_where(byte => byte is ' ' | '\t').filter(word => word.size > 0)
  not is_blank_or_comment(line)
    or (words.size >= 2 and words[0] != "#" and words[1].starts_with("/"))
}

// Whether a field could be a type. A mount point, a comment or a closing number couldn't.
spec fn may_be_type(field: [u8]) -> Bool {
  field.size > 0 and field[0] is not '/' | '#' and any byte in field { byte is not '0'..='9' }
}

// The words that follow a line's source, mount point, type and options.
spec fn after_options(words: [[u8]]) -> [[u8]] {
  if words is [_source, _mount_point, _type, _options, ..] { words[4..] } else { [] }
}

// Only two numbers, for dump and fsck, may follow the options. Either may have been cut off.
spec fn has_sound_ending(words: [[u8]]) -> Bool {
  match after_options(words) {
    [] => true
    [dump] => dump.to_int() is not none
    [dump, fsck] => dump.to_int() is not none and fsck.to_int() is not none
    else => false
  }
}

// A line is sound if its mount point can be trusted: it's absolute, a type follows it, and the rest
// of the line has no word out of place.
spec fn is_sound(entry: Entry, words: [[u8]]) -> Bool {
  entry.mount_point.starts_with("/")
    and may_be_type(entry.filesystem_type)
    and has_sound_ending(words)
}

spec fn lacks_last_fields(entry: Entry, words: [[u8]]) -> Bool {
  entry.options.size == 0 or after_options(words) is [] | [_]
}

// Whether a line really has `flaw`, going by its fields.
spec fn has_flaw(entry: Entry, words: [[u8]], flaw: Flaw) -> Bool {
  match flaw {
    :no_mount_point => entry.mount_point.size == 0
    :relative_mount_point => entry.mount_point.size > 0 and entry.mount_point[0] != '/'
    :ends_at_mount_point => entry.mount_point.size > 0 and entry.filesystem_type.size == 0
    :stray_fields => (entry.filesystem_type.size > 0 and not may_be_type(entry.filesystem_type))
      or not has_sound_ending(words)
    :missing_fields => lacks_last_fields(entry, words)
    else => false
  }
}
