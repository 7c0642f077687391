import ./saved_table { SavedTable }

// Takes a source, a mount point, a type and options for each line, with semicolons between the
// lines. Every mount from position `first` on is a step.
fn batches_of(lines: Str, first: Size = 0) -> List<Batch> {
  mounts = SavedTable.read(lines.split(';').map(line => "{line} 0 0\n").join("")).mounts
  steps = List.filled_by(mounts.size - first, turn => Size(mounts.size - 1 - turn))
  gather(mounts, replay.find_culprits(mounts), steps)
}

test "repeats have the same place, source and type, whatever their options" {
  expect batches_of("a /d t rw; a //d/. t ro; a /x/../d t rw") == [[2, 1, 0]]
  expect batches_of("a /d autofs direct; a /d autofs indirect") == [[1, 0]]
  expect batches_of("a /d t rw; a /e t rw") == [[1], [0]]
  expect batches_of("a /d/e t rw; a /d t rw") == [[1], [0]]
  expect batches_of("a /d t rw; A /d t rw") == [[1], [0]]
  expect batches_of("a /d t rw; a /d u rw") == [[1], [0]]
  expect batches_of("ab /d c rw; a /d bc rw") == [[1], [0]]
}

test "repeats needn't be next to each other" {
  expect batches_of("a /d/a t rw; b /d/b t rw; a /d/a t rw; b /d/b t rw") == [[3, 1], [2, 0]]
  expect batches_of("a /data t rw; b /database t rw; a /data t rw") == [[2, 0], [1]]
}

test "a step at, above or inside their place keeps repeats apart" {
  between = each("b /d/e t", "a /d/e u", "a /d t", "a /d/e/f t", "a /d/e/f/g t")
  expect batches_of("a /d/e t rw; {between} rw; a /d/e t rw") == [[2], [1], [0]]
  expect batches_of("a /d/e t rw; a /d/e t rw; {between} rw; a /d/e t rw; a /d/e t rw")
    == [[4, 3], [2], [1, 0]]
}

test "a step inside their place doesn't, if it's before or after them all" {
  expect batches_of("b /d/e t rw; a /d t rw; a /d t rw; b /d/e t rw") == [[3], [2, 1], [0]]
}

test "a mount that isn't a step is never counted" {
  expect batches_of("a /d t rw; a /d t rw; a /d t rw", first: 1) == [[2, 1]]
}
