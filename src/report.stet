// Words the results for the operator.
part report_layout, report_guarantees, proofs/report

import ./boot
import ./covers
import ./places { Place }
import ./quoting { pastable, pastable_spec, printable, printable_spec }
import ./repeats { Batch }
import ./replay { Mount }
import ./rescue
import ./saved_table { SavedTable, Warning }

pub table Verdict | exit_code: u8 {
  all_visible     | 0
  some_hidden     | 1
  incomplete      | 3
}

// Scripts rely on these numbers.
claim Verdict.all_visible.exit_code == 0
  and Verdict.some_hidden.exit_code == 1
  and Verdict.incomplete.exit_code == 3

pub data Report { text: Text, verdict: Verdict }

const opening = "This report takes line order as mount order.\n"

const max_repeated_bytes = 256  // Of a culprit's source and type together.

const moved_at_boot = """
  Note: a mount listed before / may have been moved onto it at boot, as /proc, /sys and /dev
  often are. It would then still be visible, which line order can't show.

  """

// With a `query`, the report also says what is reached there. A rescue goes by boot order,
// expects some covers, and says what to unmount.
pub fn Report.of(saved: SavedTable, query: Place? = none, is_rescue: Bool = false) -> Report {
  spec made = if is_rescue { boot.in_boot_order(saved.mounts) } else { saved.mounts }
  claim result.text.starts_with(opening)
  claim (result.verdict is :incomplete) == (saved.warnings.size > 0 or saved.mounts.size == 0)
  claim if result.verdict is not :incomplete and not is_rescue {
    (result.verdict is :all_visible)
      == every at in 0..saved.mounts.size { replay.is_culprit(saved.mounts, at, none) }
  }

  claim if result.verdict is not :incomplete and is_rescue {
    (result.verdict is :all_visible) == every at, culprit in replay.find_culprits(made) {
      if culprit is some(by) { covers.is_expected_cover(made[at], made[by]) }
    }
  }

  // It lists every covered mount and every warning, whatever the verdict, and nothing else.
  claim result.text
    == layout(saved, made, replay.find_culprits(made), query, is_rescue, result.verdict)

  mounts: [Mount] = if is_rescue { boot.in_boot_order(saved.mounts)[..] } else { saved.mounts }
  culprits = replay.find_culprits(mounts)
  hidden = covers.find_hidden(mounts, culprits, is_rescue)
  hidden_count = hidden.count(is_hidden => is_hidden)
  verdict: Verdict = if not saved.is_complete() {
    :incomplete
  } else if hidden_count > 0 {
    :some_hidden
  } else {
    :all_visible
  }

  var text: Text = opening
  if is_rescue { text.add(exception_line(saved.mounts)) }
  add_section(edit text, covered_section(mounts, culprits, hidden))
  if not is_rescue { add_section(edit text, root_note(mounts, culprits)) }
  if query is some(place) {
    add_section(edit text, path_section(mounts, place))
    if is_rescue {
      add_section(edit text, steps_section(mounts, culprits, hidden, place, verdict))
    }
  }

  add_section(edit text, warning_section(saved.warnings))
  add_section(edit text, verdict_line(verdict, hidden_count, mounts.size))
  Report { text, verdict }
}

fn add_section(edit text: Text, section: Str) {
  claim text == old text + spaced(section)

  if not section.is_empty() {
    text.add("\n")
    text.add(section)
  }
}

fn exception_line(listed: [Mount]) -> Text {
  claim result == exception_line_spec(listed)

  line = boot.line_moved_onto(listed) else return ""
  "Exception: mounts listed before the root (line {line}) are taken as moved onto it at boot.\n"
}

fn covered_section(mounts: [Mount], culprits: [Size?], hidden: [Bool]) -> Text {
  claim result == covered_section_spec(mounts, culprits, hidden, mounts.size)

  var text = ""
  for at, mount in mounts {
    invariant text == covered_section_spec(mounts, culprits, hidden, at)

    by = culprits[at] else continue
    culprit = mounts[by]
    position = if culprit.place.key == mount.place.key { "at the same place" } else { "higher up" }
    text.add(if hidden[at] { "Hidden: " } else { "Expected: " })
    text.add("{label(mount)}\n  covered {position} by {culprit_label(culprit)}")
    if culprits[by] is some(next) {
      text.add(", itself hidden by line {mounts[next].line_number}")
    }

    text.add("\n")
  }

  text
}

// This is where line order most often differs from mount order in a real table.
fn root_note(mounts: [Mount], culprits: [Size?]) -> Text {
  claim result == root_note_spec(mounts, culprits)

  for at, mount in mounts {
    if culprits[at] is some(by) and mounts[by].place.is_root() and not mount.place.is_root() {
      return moved_at_boot
    }
  }

  ""
}

fn path_section(mounts: [Mount], place: Place) -> Text {
  claim result == path_section_spec(mounts, place)

  heading = "Path: {pastable(place)}, if it crosses no symbolic link\n"
  at = replay.find_reached(mounts, place) else return "{heading}  is on no mount in this table\n"
  var text = "{heading}  reaches {label(mounts[at])}\n"

  // Missing files may be on any of these, even on one that's visible elsewhere.
  spec first_lines = text
  for earlier, mount in reverse mounts[..at] {
    invariant text == first_lines + beneath(mounts[earlier..at], place)

    if mount.place.contains(place) { text.add("  and not, beneath it, {label(mount)}\n") }
  }

  text
}

fn steps_section(
  mounts: [Mount],
  culprits: [Size?],
  hidden: [Bool],
  place: Place,
  verdict: Verdict,
) -> Text {
  proved require replay.are_culprits(mounts, culprits)
  claim result == steps_section_spec(mounts, culprits, hidden, place, verdict)

  if verdict is :incomplete { return "No steps: the verdict is incomplete.\n" }
  match rescue.plan(mounts, culprits, hidden, place) {
    :nothing_hidden => "No steps: no hidden mount holds this path.\n"
    :needs_root => "No steps: / would have to be unmounted.\n"
    :reaches_closer(target) => "No steps: this path reaches a closer mount than the hidden one. "
      + "To get that back, give {pastable(mounts[target].place)} as PATH.\n"
    :get_back(target, batches) =>
      "To get back {label(mounts[target])}, unmount in this order:\n" + step_lines(mounts, batches)
  }
}

fn step_lines(mounts: [Mount], batches: [Batch]) -> Text {
  claim result == step_lines_spec(mounts, batches)

  var text = ""
  for batch in batches {
    mount = mounts[batch[0]]
    text.add("  {label(mount)}")
    if batch.size > 1 {
      last = mounts[batch[batch.size - 1]]
      text.add(", {batch.size.with_commas()} times, ending with line {last.line_number}")
    }

    text.add(if mount.is_in_memory() { ", whose files may be lost\n" } else { "\n" })
  }

  text
}

fn warning_section(warnings: [Warning]) -> Text {
  claim result == warning_section_spec(warnings)

  var text = ""
  for warning in warnings {
    outcome = if warning.is_replayed { "It was replayed." } else { "It was left out." }
    text.add("Warning: line {warning.line_number} {warning.flaw.message}. {outcome}\n")
  }

  text
}

fn verdict_line(verdict: Verdict, hidden_count: Int, mount_count: Int) -> Text {
  claim result.starts_with("Verdict: INCOMPLETE") == (verdict is :incomplete)
  claim result == verdict_line_spec(verdict, hidden_count, mount_count)

  tally = "{hidden_count.with_commas()} of {mount_count.with_noun("mount", "mounts")} hidden"
  match verdict {
    :all_visible | :some_hidden => "Verdict: {tally}.\n"
    :incomplete if mount_count == 0 =>
      "Verdict: INCOMPLETE. No mount could be read from the table.\n"
    :incomplete => "Verdict: INCOMPLETE. {tally}, going only by what could be read.\n"
  }
}

fn label(mount: Mount) -> Text {
  claim result == label_spec(mount)

  details =
    "{printable(mount.source)}, {printable(mount.filesystem_type)}, line {mount.line_number}"
  "{pastable(mount.place)} ({details})"
}

// A culprit is named once for each mount that it covers, so long details are left to its line
// number. Its mount point can stay, since that's never longer than the covered one.
fn culprit_label(mount: Mount) -> Text {
  claim result == culprit_label_spec(mount)

  if mount.source.size + mount.filesystem_type.size <= max_repeated_bytes { return label(mount) }

  "{pastable(mount.place)} (line {mount.line_number})"
}
