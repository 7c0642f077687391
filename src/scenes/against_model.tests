// Compares the whole output and the exit code with those of the plain model.
import server/scenarios { CommandResult }
import ../main { run_tool }
import ../model { Filesystem, Kind, Line, MadeUpTable, Names, Spot }

fn expect_as_modeled(made_up: MadeUpTable, path: Names?) {
  operands = if path is some(names) { "- {model.spelled(names)}" } else { "-" }
  for is_rescue in [false, true] {
    (stdout, exit_code) = made_up.expected(path, is_rescue)
    arguments = if is_rescue { "--rescue {operands}" } else { operands }
    expect run_tool(arguments, input: made_up.text()) == CommandResult { exit_code, stdout }
  }
}

test "the whole report and the exit code match a plain model" (made_up: MadeUpTable, path: Names?)
    with scenarios {
  expect_as_modeled(made_up, path)

  // Most generated tables are damaged, so also try what's sound in each.
  lines = made_up.lines.filter(line => line.kind.warning == "")
  expect_as_modeled(MadeUpTable { lines, uses_crlf: made_up.uses_crlf }, path)
}

test "a sound table of crowded mounts matches the model" (
  mounts: List<(Spot, Filesystem)>,
  spot: Spot,
) with scenarios {
  lines = mounts.map(((at, filesystem)) => Line { kind: :whole, point: at.names(), filesystem })
  expect_as_modeled(MadeUpTable { lines }, spot.names())
}

test "a script that keeps retrying matches the model" (script: List<(Spot, Filesystem)>, spot: Spot)
    with scenarios {
  // One cover makes a step of each mount in /data, and a mount on / would rule out all steps.
  start = [Line { kind: :whole, point: [:data, :old, :old] }, Line { kind: :whole, point: [:data] }]
  tried = script
    .filter(((at, _)) => at is not :root)
    .map(((at, filesystem)) => Line { kind: :whole, point: at.names(), filesystem })
  twice_each = tried.flat_map(line => [line, Line { ..line, kind: :untidy }])
  lines = start + tried + tried + twice_each
  expect_as_modeled(MadeUpTable { lines }, spot.names())
}

test "counts of 1,000 or more match the model" with scenarios {
  lines = [Line { kind: :whole, point: [:data, :old] }]
    + List.filled(1000, Line { kind: :whole, point: [:data] })
  expect_as_modeled(MadeUpTable { lines }, [:data, :old])
}

test "a long table with every kind of line matches the model" with scenarios {
  points: List<Names> = [[:data, :old], [:database], [:data], [], [:data]]
  lines = points.flat_map(point => Kind.all.map(kind => Line { kind, point }))
  expect_as_modeled(MadeUpTable { lines, lacks_last_ending: true }, [:data, :old])
}
