// Lemmas for the claims in report.stet.
part of report

proof fn middle_is_found(before: [u8], middle: [u8], after: [u8], part: [u8]) {
  require middle.contains(part)
  claim (before + middle + after).contains(part)
  prove every at in 0..=middle.size {
    if appears_at(middle, part, at) { appears_at(before + middle + after, part, before.size + at) }
  }
}

proof fn start_is_found(text: [u8], part: [u8]) {
  require text.starts_with(part)
  claim text.contains(part)
  prove appears_at(text, part, 0)
}

proof fn hidden_entry_is_listed(
  mounts: [Mount],
  culprits: [Size?],
  count: Int,
  at: Int,
  part: [u8],
) {
  require 0 <= at < count, hidden_entry(mounts, culprits, at).starts_with(part)
  decreases count
  claim hidden_entries(mounts, culprits, count).contains(part)

  earlier = hidden_entries(mounts, culprits, count - 1)
  last = hidden_entry(mounts, culprits, count - 1)
  prove hidden_entries(mounts, culprits, count) == earlier + last
  if at == count - 1 {
    start_is_found(last, part)
    middle_is_found(earlier, last, "", part)
  } else {
    hidden_entry_is_listed(mounts, culprits, count - 1, at, part)
    middle_is_found("", earlier, last, part)
  }
}

proof fn warning_entry_is_listed(warnings: [Warning], at: Int, part: [u8]) {
  require 0 <= at < warnings.size, warning_entry(warnings[at]).starts_with(part)
  claim warnings.flat_map(warning => warning_entry(warning)).contains(part)

  earlier = warnings[..warnings.size - 1].flat_map(warning => warning_entry(warning))
  last = warning_entry(warnings[warnings.size - 1])
  if at == warnings.size - 1 {
    start_is_found(last, part)
    middle_is_found(earlier, last, "", part)
  } else {
    warning_entry_is_listed(warnings[..warnings.size - 1], at, part)
    middle_is_found("", earlier, last, part)
  }
}

// What's in the list of hidden mounts, the warnings or the verdict is in the report.
proof fn sections_are_in_layout(
  saved: SavedTable,
  culprits: [Size?],
  query: Place?,
  verdict: Verdict,
  part: [u8],
) {
  require part.size > 0
  require hidden_entries(saved.mounts, culprits, saved.mounts.size).contains(part)
    or saved.warnings.flat_map(warning => warning_entry(warning)).contains(part)
    or verdict_entry(verdict, culprits.count(culprit => culprit is not none), saved.mounts.size)
      .contains(part)
  claim layout(saved, culprits, query, verdict).contains(part)

  mounts = saved.mounts
  hidden = hidden_entries(mounts, culprits, mounts.size)
  between = spaced(if blames_root(mounts, culprits) { moved_at_boot } else { "" })
    + spaced(if query is some(place) { path_answer(mounts, place) } else { "" })
  warnings = saved.warnings.flat_map(warning => warning_entry(warning))
  ending = verdict_entry(verdict, culprits.count(culprit => culprit is not none), mounts.size)
  if hidden.contains(part) {
    middle_is_found(opening + "\n", hidden, between + spaced(warnings) + spaced(ending), part)
  } else if warnings.contains(part) {
    middle_is_found(opening + spaced(hidden) + between + "\n", warnings, spaced(ending), part)
  } else {
    middle_is_found(opening + spaced(hidden) + between + spaced(warnings) + "\n", ending, "", part)
  }
}
