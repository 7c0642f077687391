import ./shorthand { mounts_of }

// Every mount from position `first` on is a step.
fn batches_of(lines: Str, first: Size = 0) -> List<Batch> {
  mounts = mounts_of(lines)
  steps = List.filled_by(mounts.size - first, turn => Size(mounts.size - 1 - turn))
  gather(mounts, replay.find_culprits(mounts), steps)
}

test "repeats have the same place, source and type, whatever their options" {
  expect batches_of("a /d t; a //d/. t ro; a /x/../d t") == [[2, 1, 0]]
  expect batches_of("a /d autofs direct; a /d autofs indirect") == [[1, 0]]
  expect batches_of("a /d t; a /e t") == [[1], [0]]
  expect batches_of("a /d/e t; a /d t") == [[1], [0]]
  expect batches_of("a /d t; A /d t") == [[1], [0]]
  expect batches_of("a /d t; a /d u") == [[1], [0]]
  expect batches_of("ab /d c; a /d bc") == [[1], [0]]
}

test "repeats needn't be next to each other" {
  expect batches_of("a /d/a t; b /d/b t; a /d/a t; b /d/b t") == [[3, 1], [2, 0]]
  expect batches_of("a /data t; b /database t; a /data t") == [[2, 0], [1]]
}

test "a step at, above or inside their place keeps repeats apart" {
  between = each("b /d/e t", "a /d/e u", "a /d t", "a /d/e/f t", "a /d/e/f/g t")
  expect batches_of("a /d/e t; {between}; a /d/e t") == [[2], [1], [0]]
  expect batches_of("a /d/e t; a /d/e t; {between}; a /d/e t; a /d/e t") == [[4, 3], [2], [1, 0]]
}

test "a step inside their place doesn't keep repeats apart if it's before or after them all" {
  expect batches_of("b /d/e t; a /d t; a /d t; b /d/e t") == [[3], [2, 1], [0]]
}

test "a mount that isn't a step is never counted" {
  expect batches_of("a /d t; a /d t; a /d t", first: 1) == [[2, 1]]
}
