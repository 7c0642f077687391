// Lemmas for the claims in report_guarantees.stet.
part of report

proof fn start_is_found(text: [u8], part: [u8]) {
  require text.starts_with(part)
  claim text.contains(part)
}

proof fn covered_entry_is_listed(
  mounts: [Mount],
  culprits: [Size?],
  hidden: [Bool],
  count: Int,
  at: Int,
  part: [u8],
) {
  require 0 <= at < count, covered_entry(mounts, culprits, hidden, at).starts_with(part)
  decreases count
  claim covered_section_spec(mounts, culprits, hidden, count).contains(part)

  last = covered_entry(mounts, culprits, hidden, count - 1)
  if at == count - 1 {
    start_is_found(last, part)
  } else {
    covered_entry_is_listed(mounts, culprits, hidden, count - 1, at, part)
  }
}

proof fn warning_entry_is_listed(warnings: [Warning], at: Int, part: [u8]) {
  require 0 <= at < warnings.size, warning_entry(warnings[at]).starts_with(part)
  claim warning_section_spec(warnings).contains(part)

  last = warning_entry(warnings[warnings.size - 1])
  if at == warnings.size - 1 {
    start_is_found(last, part)
  } else {
    warning_entry_is_listed(warnings[..warnings.size - 1], at, part)
  }
}

// What's in the list of covered mounts, the warnings or the verdict is in the report.
proof fn sections_are_in_layout(
  saved: SavedTable,
  mounts: [Mount],
  culprits: [Size?],
  query: Place?,
  is_rescue: Bool,
  verdict: Verdict,
  part: [u8],
) {
  require replay.are_culprits(mounts, culprits), part.size > 0
  require covered_section_spec(
    mounts,
    culprits,
    covers.find_hidden_spec(mounts, culprits, is_rescue),
    mounts.size,
  ).contains(part)
    or warning_section_spec(saved.warnings).contains(part)
    or verdict_line_spec(
      verdict,
      covers.find_hidden_spec(mounts, culprits, is_rescue).count_of(true),
      mounts.size,
    ).contains(part)
  claim layout(saved, mounts, culprits, query, is_rescue, verdict).contains(part)
}
