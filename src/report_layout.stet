// What a report has to say, for the claims in report.stet. Each function there that words a part of
// the report has a spec here, in the same order, with _spec after its name. None of this runs.
part of report

// The whole report. A blank line comes before each section that has anything to say. `mounts` are
// the table's, in the order that they're taken to have been made.
spec fn layout(
  saved: SavedTable,
  mounts: [Mount],
  culprits: [Size?],
  query: Place?,
  is_rescue: Bool,
  verdict: Verdict,
) -> [u8] {
  require replay.are_culprits(mounts, culprits)

  hidden = covers.find_hidden_spec(mounts, culprits, is_rescue)
  "This report takes line order as mount order.\n"
    + (if is_rescue { exception_line_spec(saved.mounts) } else { "" })
    + spaced(covered_section_spec(mounts, culprits, hidden, mounts.size))
    + spaced(if is_rescue { "" } else { root_note_spec(mounts, culprits) })
    + spaced(if query is some(place) { path_section_spec(mounts, place) } else { "" })
    + spaced(
      if is_rescue and query is some(place) {
        steps_section_spec(mounts, culprits, hidden, place, verdict)
      } else {
        ""
      }
    )
    + spaced(warning_section_spec(saved.warnings))
    + spaced(verdict_line_spec(verdict, hidden.count_of(true), mounts.size))
}

spec fn spaced(section: [u8]) -> [u8] {
  if section.size == 0 { "" } else { "\n" + section }
}

spec fn exception_line_spec(listed: [Mount]) -> [u8] {
  line = boot.line_moved_onto(listed) else return ""
  "Exception: mounts listed before the root (line {line}) are taken as moved onto it at boot.\n"
}

spec fn culprit_mount(mounts: [Mount], culprits: [Size?], at: Int) -> Mount? {
  mounts.get(try try culprits.get(at))
}

// The entries for the first `count` mounts.
spec fn covered_section_spec(
  mounts: [Mount],
  culprits: [Size?],
  hidden: [Bool],
  count: Int,
) -> [u8] {
  range_list(0, count).flat_map(at => covered_entry(mounts, culprits, hidden, at))
}

// A visible mount has no entry.
spec fn covered_entry(mounts: [Mount], culprits: [Size?], hidden: [Bool], at: Int) -> [u8] {
  mount = mounts.get(at) else return ""
  some(some(by)) = culprits.get(at) else return ""
  culprit = mounts.get(by) else return ""
  (if hidden.get(at) == true { "Hidden: " } else { "Expected: " })
    + label_spec(mount)
    + "\n  covered "
    + (if culprit.place == mount.place { "at the same place" } else { "higher up" })
    + " by "
    + culprit_label_spec(culprit)
    + (if culprit_mount(mounts, culprits, by) is some(next) {
      ", itself hidden by line {next.line_number}"
    } else {
      ""
    })
    + "\n"
}

spec fn root_note_spec(mounts: [Mount], culprits: [Size?]) -> [u8] {
  blames_root = any at, mount in mounts {
    culprit_mount(mounts, culprits, at) is some(culprit)
      and culprit.place.key == "/"
      and mount.place.key != "/"
  }

  if blames_root { moved_at_boot } else { "" }
}

spec fn path_section_spec(mounts: [Mount], place: Place) -> [u8] {
  heading = "Path: " + pastable_spec(place) + ", if it crosses no symbolic link\n"
  at = replay.find_reached(mounts, place) else return heading + "  is on no mount in this table\n"
  heading + "  reaches " + label_spec(mounts[at]) + "\n" + beneath(mounts[..at], place)
}

// The mounts that hold `place`, latest first.
spec fn beneath(mounts: [Mount], place: Place) -> [u8] {
  first = mounts.first() else return ""
  beneath(mounts[1..], place)
    + if first.place.contains(place) {
      "  and not, beneath it, " + label_spec(first) + "\n"
    } else {
      ""
    }
}

spec fn steps_section_spec(
  mounts: [Mount],
  culprits: [Size?],
  hidden: [Bool],
  place: Place,
  verdict: Verdict,
) -> [u8] {
  require replay.are_culprits(mounts, culprits)

  if verdict is :incomplete { return "No steps: the verdict is incomplete.\n" }

  // `plan` claims that its target is one of the mounts. But a spec needs a value even for a call
  // that never returns, and then there's no report.
  plan = rescue.plan(mounts, culprits, hidden, place)
  if plan is :reaches_closer(target) | :get_back(target, _) and target >= mounts.size { return "" }

  match plan {
    :nothing_hidden => "No steps: no hidden mount holds this path.\n"
    :needs_root => "No steps: / would have to be unmounted.\n"
    :reaches_closer(target) => "No steps: this path reaches a closer mount than the hidden one. "
      + "To get that back, give "
      + pastable_spec(mounts[target].place)
      + " as PATH.\n"
    :get_back(target, batches) => "To get back "
      + label_spec(mounts[target])
      + ", unmount in this order:\n"
      + step_lines_spec(mounts, batches)
  }
}

spec fn step_lines_spec(mounts: [Mount], batches: [Batch]) -> [u8] {
  batches.flat_map(batch => batch_entry(mounts, batch))
}

// A plan has no batch that's empty or names a missing mount. Those only give "" to have a value.
spec fn batch_entry(mounts: [Mount], batch: [Size]) -> [u8] {
  first = batch.first() else return ""
  mount = mounts.get(first) else return ""
  last = mounts.get(batch[batch.size - 1]) else return ""
  "  "
    + label_spec(mount)
    + (if batch.size == 1 {
      ""
    } else {
      ", " + decimal_with_commas(batch.size) + " times, ending with line {last.line_number}"
    })
    + if mount.filesystem_type == "tmpfs" or mount.filesystem_type == "ramfs" {
      ", whose files may be lost\n"
    } else {
      "\n"
    }
}

spec fn warning_section_spec(warnings: [Warning]) -> [u8] {
  warnings.flat_map(warning => warning_entry(warning))
}

spec fn warning_entry(warning: Warning) -> [u8] {
  "Warning: line {warning.line_number} {warning.flaw.message}. "
    + if warning.is_replayed { "It was replayed.\n" } else { "It was left out.\n" }
}

spec fn verdict_line_spec(verdict: Verdict, hidden_count: Int, mount_count: Int) -> [u8] {
  tally = decimal_with_commas(hidden_count)
    + " of "
    + decimal_with_commas(mount_count)
    + if mount_count == 1 { " mount hidden" } else { " mounts hidden" }
  if verdict is not :incomplete { return "Verdict: " + tally + ".\n" }
  if mount_count == 0 {
    return "Verdict: INCOMPLETE. No mount could be read from the table.\n"
  }

  "Verdict: INCOMPLETE. " + tally + ", going only by what could be read.\n"
}

spec fn label_spec(mount: Mount) -> [u8] {
  pastable_spec(mount.place)
    + " ("
    + printable_spec(mount.source)
    + ", "
    + printable_spec(mount.filesystem_type)
    + ", line {mount.line_number})"
}

spec fn culprit_label_spec(mount: Mount) -> [u8] {
  if mount.source.size + mount.filesystem_type.size <= 256 { return label_spec(mount) }
  pastable_spec(mount.place) + " (line {mount.line_number})"
}
