import ./model { Name, Names, Spot, spelled, walk }
import ./shorthand { mounts_of, place_of }

fn plan_for(mounts: [Mount], path: Str) -> Plan {
  culprits = replay.find_culprits(mounts)
  hidden = covers.find_hidden(mounts, culprits, is_rescue: true)
  plan(mounts, culprits, hidden, place_of(path))
}

fn plan_of(lines: Str, path: Str) -> Plan { plan_for(mounts_of(lines), path) }

test plan_of {
  "/; /data", "/data"                                    => :nothing_hidden
  "/; /data; /data", "/database"                         => :nothing_hidden
  "/; /data/a; /data", "/data"                           => :nothing_hidden
  "/; /data; /", "/data"                                 => :needs_root
  "/; /", "/home"                                        => :needs_root
  "/; /; /data; /data", "/data"                          => :get_back(2, [[3]])
  "/data; /data; /data", "/data"                         => :get_back(1, [[2]])
  "/data; /data; /database; /data/a", "/data/a"          => :reaches_closer(0)
  "/data; /data; /database; /data/a", "/data/b"          => :get_back(0, [[3], [1]])
  "/data; /; /data/a", "/data/a"                         => :needs_root
  "/a/b; /a; /a/b", "/a/b"                               => :get_back(0, [[2], [1]])
  "/a/b; /a; /a/b/c", "/a/b/c/d"                         => :reaches_closer(0)
  "/data; /data/a; /data; /data/b", "/data"              => :get_back(0, [[3], [2]])
  "/a/b/c; /a/x; /a/b; /a/y; /a/b/z; /a; /a/y", "/a/b/c" => :get_back(0, [[6], [5], [4], [2]])
  "/a/b/c; /a; /a/b; /a/y", "/a/b/c"                     => :get_back(0, [[3], [2], [1]])
  "/a/b; /a; /a; /a/x; /a/y; /a/x", "/a/b"               => :get_back(0, [[5, 3], [4], [2, 1]])
}

test "on a tie, copies of the mount that the path reaches are passed over" {
  expect plan_of("a /d t; b /d t; n /d t; n /d t", "/d/x") == :get_back(1, [[3, 2]])
  expect plan_of("n /d t; a /d t; n /d t; n /d t", "/d/x") == :get_back(1, [[3, 2]])
  expect plan_of("a /d t; n /d u; n /d t; n /d t", "/d/x") == :get_back(1, [[3, 2]])
  expect plan_of("a /d t; b /d t; b /d t; n /d t", "/d/x") == :get_back(2, [[3]])
  expect plan_of("a /d t; n /d ramfs; n /d ramfs", "/d/x") == :get_back(1, [[2]])
  expect plan_of("a /d t; n /d devtmpfs; n /d devtmpfs", "/d/x") == :get_back(0, [[2, 1]])
  expect plan_of("a /d t; b /d t; n /d/x t; n /d/x t", "/d/x") == :get_back(2, [[3]])
  expect plan_of("a /d/x t; n /d/x t; n /d t", "/d/x") == :get_back(1, [[2]])
  expect plan_of("a /d/x t; b /d t; n /d/x t; n /d/x t", "/d/x") == :get_back(0, [[3, 2], [1]])
  expect plan_of("a /d t; r / t; n /d t; n /d t", "/d/x") == :needs_root
  expect plan_of("a /d t; n /d t; n /d t; p /d/x t", "/d/x") == :reaches_closer(1)
}

// Unmounts `steps` as the kernel would, and gives the mount that `path` then reaches. Gives none if
// a step isn't on top at its place, or still has a mount attached to it.
fn follow(points: [Names], steps: [Size], path: [Name]) -> Size? {
  var parents = List<Size?>()
  for point in points { parents.push(walk(points, parents, point)) }

  for step in steps {
    if walk(points, parents, points[step]) != step or parents.has(some(step)) { return none }
    parents[step] = step  // No walk gets to a mount that's only attached to itself.
  }

  walk(points, parents, path)
}

// Each mount is at a spot, and may be a trigger. Returns how many of `paths` had steps to try.
fn expect_steps_work(made: [(Spot, Bool)], paths: [Spot]) -> Int {
  points = made.map(((spot, _)) => spot.names())
  lines = made.map(
    ((spot, is_trigger)) => spelled(spot.names()) + if is_trigger { " autofs direct" } else { "" }
  )

  mounts = mounts_of(lines.join(";"))
  var plan_count = 0
  for path in paths.map(spot => spot.names()) {
    :get_back(target, batches) = plan_for(mounts, spelled(path)) else continue
    steps = batches.flat_map(batch => batch)
    expect follow(points, steps, path) == target
    for skipped in steps {
      expect follow(points, steps.filter(step => step != skipped), path) != target
    }

    plan_count += 1
  }

  plan_count
}

test "the steps work on a tree of mounts, and none can be skipped" (
  made: List<(Spot, Bool)>,
  spot: Spot,
) {
  _ = expect_steps_work(made, [spot])

  // A late mount on / rules out all steps, so also try the rest without those.
  _ = expect_steps_work(made.filter(((at, _)) => at is not :root), [spot])
}

test "the steps work for every four mounts in and around /data, and none can be skipped" {
  choices = [Spot.data, :data_old, :data_old_old, :data_data].flat_map(spot => [
    (spot, false),
    (spot, true),
  ])
  var plan_count = 0
  for number in 0..choices.size.pow(4) {
    made = List.filled_by(4, at => choices[number / choices.size.pow(at) % choices.size])
    plan_count += expect_steps_work(made, Spot.all)
  }

  expect plan_count > 1000
}

// Each mount is at a spot, and has a source. They're made after a cover on /data, so all are steps.
// Returns whether all repeats could share a line.
fn expect_repeats_share(made: [(Spot, Text)]) -> Bool {
  listed = [(Spot.data_old_old, "buried"), (Spot.data, "a")] + made
  points = listed.map(((spot, _)) => spot.names())
  lines = listed.map(((spot, source)) => "{source} {spelled(spot.names())}")
  :get_back(0, batches) = plan_of(lines.join(";"), spelled(points[0]))
    else panic("the first mount isn't the one to get back")
  expect follow(points, batches.flat_map(batch => batch), points[0]) == 0

  // The shortest list has one line for all the repeats of a step. It's given whenever it can be
  // followed.
  steps = List.filled_by(listed.size - 1, turn => Size(listed.size - 1 - turn))
  shortest = steps.group_by(step => listed[step]).values()
  can_be_followed = follow(points, shortest.flat_map(batch => batch), points[0]) == 0
  expect (batches == shortest) == can_be_followed
  can_be_followed
}

test "all repeats share a line exactly when that can be followed on a tree of mounts" {
  choices: List<(Spot, Text)> = [
    (:data, "a"),
    (:data, "b"),
    (:data_old, "a"),
    (:data_data, "a"),
    (:data_data, "b"),
  ]
  table_count = choices.size.pow(4)
  var shared_count = 0
  for number in 0..table_count {
    made = List.filled_by(4, at => choices[number / choices.size.pow(at) % choices.size])
    if expect_repeats_share(made) { shared_count += 1 }
  }

  expect 100 < shared_count < table_count - 100
}
