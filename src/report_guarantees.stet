// What the operator can rely on a report to tell them, however it's laid out. None of this runs.
part of report

// The operator hears of each mount that a later one covers.
pub proof fn no_buried_mount_goes_unreported(
  saved: SavedTable,
  query: Place?,
  at: Size,
  later: Size,
) {
  require at < later < saved.mounts.size, saved.mounts[later].place.contains(saved.mounts[at].place)
  claim if Report.of(saved, query) returns report {
    report.verdict.exit_code != 0
      and report.text.bytes.contains("Hidden: " + label_spec(saved.mounts[at]))
  }

  if Report.of(saved, query) returns report
      and replay.find_culprits(saved.mounts) returns culprits {
    entry = "Hidden: " + label_spec(saved.mounts[at])
    prove replay.is_culprit(saved.mounts, at, culprits[at])
      and not replay.is_culprit(saved.mounts, at, none)
    hidden = covers.find_hidden_spec(saved.mounts, culprits, false)
    covered_entry_is_listed(saved.mounts, culprits, hidden, saved.mounts.size, at, entry)
    sections_are_in_layout(saved, saved.mounts, culprits, query, false, report.verdict, entry)
  }
}

// A rescue lists each mount that a later one covers in boot order. Unless the cover is of an
// expected kind, the mount is called hidden, and the exit code isn't 0.
pub proof fn no_cover_goes_unreported_in_rescue(
  saved: SavedTable,
  query: Place?,
  at: Size,
  later: Size,
) {
  claim if boot.in_boot_order(saved.mounts) returns made
      and at < later < made.size
      and made[later].place.contains(made[at].place)
      and replay.find_culprits(made) returns culprits
      and Report.of(saved, query, true) returns report {
    culprits[at] is some(by)
      and if covers.is_expected_cover(made[at], made[by]) {
        report.text.bytes.contains("Expected: " + label_spec(made[at]))
      } else {
        report.text.bytes.contains("Hidden: " + label_spec(made[at]))
          and report.verdict.exit_code != 0
      }
  }

  if boot.in_boot_order(saved.mounts) returns made
      and at < later < made.size
      and made[later].place.contains(made[at].place)
      and replay.find_culprits(made) returns culprits
      and Report.of(saved, query, true) returns report {
    prove replay.is_culprit(made, at, culprits[at]) and not replay.is_culprit(made, at, none)
    hidden = covers.find_hidden_spec(made, culprits, true)
    entry = (if hidden[at] { "Hidden: " } else { "Expected: " }) + label_spec(made[at])
    covered_entry_is_listed(made, culprits, hidden, made.size, at, entry)
    sections_are_in_layout(saved, made, culprits, query, true, report.verdict, entry)
  }
}

// The operator hears of each line that has a flaw, and that the verdict is incomplete for it.
pub proof fn no_flaw_goes_unreported(saved: SavedTable, query: Place?, is_rescue: Bool, at: Size) {
  require at < saved.warnings.size
  claim if Report.of(saved, query, is_rescue) returns report {
    report.text.bytes.contains("Warning: line {saved.warnings[at].line_number} ")
      and report.text.contains("Verdict: INCOMPLETE")
  }

  entry = "Warning: line {saved.warnings[at].line_number} "
  warning_entry_is_listed(saved.warnings, at, entry)
}
