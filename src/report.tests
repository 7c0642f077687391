import ./model { Names, spelled }

fn report_text(contents: Str) -> Text { Report.of(SavedTable.read(contents)).text }

test "a culprit that was covered in turn is marked" {
  expect report_text("a /data/x t o 0 0\nb /data t o 0 0\nc /data t o 0 0\n") == """
    This report takes line order as mount order.

    Hidden: /data/x (a, t, line 1)
      covered higher up by /data (b, t, line 2), itself hidden by line 3
    Hidden: /data (b, t, line 2)
      covered at the same place by /data (c, t, line 3)

    Verdict: 2 of 3 mounts hidden.

    """
}

test "there's a note when / is blamed for a mount below it" {
  expect report_text("proc /proc proc rw 0 0\nsda / ext4 rw 0 0\n").contains("\n\nNote: ")
  expect not report_text("rootfs / rootfs rw 0 0\nsda / ext4 rw 0 0\n").contains("Note: ")
}

test "a long field isn't repeated for each of the other mounts" (
  points: List<Names>,
  point: Names,
) {
  others = points.map(other => "a {spelled(other)} t o 0 0\n").join("").repeat(3)
  var fields: List<Text> = ["b", spelled(point), "t", "o"]
  usual_size = report_text("{others}{fields.join(" ")} 0 0\n{others}").size

  padding = "x".repeat(100_000)
  fields[each(0..4)].add(padding)
  expect report_text("{others}{fields.join(" ")} 0 0\n{others}").size
    < usual_size + 2 * padding.size
}

test "a culprit with a long source and type is named by its place and line" {
  source = "s".repeat(255)
  expect report_text("a /d t o 0 0\n{source} /d t o 0 0\n")
    .contains(" by /d ({source}, t, line 2)\n")
  expect report_text("a /d t o 0 0\n{source} /d tt o 0 0\n").contains(" by /d (line 2)\n")
}
