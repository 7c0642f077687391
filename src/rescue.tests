import ./model { Name, Names, Spot, spelled, walk }
import ./saved_table { SavedTable }

// Takes a mount point, a type and options for each line, with semicolons between the lines.
fn mounts_of(lines: Str) -> List<Mount> {
  SavedTable.read(lines.split(';').map(line => "dev {line} 0 0\n").join("")).mounts
}

fn is_first_hidden(lines: Str) -> Bool {
  mounts = mounts_of(lines)
  find_hidden(mounts, replay.find_culprits(mounts))[0]
}

test is_first_hidden {
  "/ rootfs rw; / ext4 rw"                           => false
  "/ rootfs rw; / rootfs rw"                         => false
  "/ ext4 rw; / rootfs rw"                           => true
  "/a rootfs rw; /a ext4 rw"                         => true
  "/a autofs direct; /a nfs rw"                      => false
  "/a autofs rw,offset,fd=5; /a/ nfs rw"             => false
  "/a autofs rw,indirect; /a nfs rw"                 => true
  "/a autofs directory,offset=1,x=direct; /a nfs rw" => true
  "/a fuse direct; /a nfs rw"                        => true
  "/a/b autofs direct; /a nfs rw"                    => true
  "/a/b autofs direct; /a xfs rw; /a/b nfs rw"       => true
  "/a autofs direct; /a autofs rw; /a nfs rw"        => true
}

// Takes plain mounts by their mount points, and gives the target and then the batches of steps.
fn plan_of(points: Str, path: Str) -> Plan {
  mounts = mounts_of(points.words().map(point => "{point} fs rw").join(";"))
  place = Place.parse(path) else panic("the path isn't absolute")
  culprits = replay.find_culprits(mounts)
  plan(mounts, culprits, find_hidden(mounts, culprits), place)
}

test plan_of {
  "/ /data", "/data"                               => :nothing_hidden
  "/ /data /data", "/database"                     => :nothing_hidden
  "/ /data/a /data", "/data"                       => :nothing_hidden
  "/ /data /", "/data"                             => :needs_root
  "/ /", "/home"                                   => :needs_root
  "/ / /data /data", "/data"                       => :get_back(2, [[3]])
  "/data /data /data", "/data"                     => :get_back(1, [[2]])
  "/data /data /database /data/a", "/data/a"       => :reaches_closer(0)
  "/data /data /database /data/a", "/data/b"       => :get_back(0, [[3], [1]])
  "/data / /data/a", "/data/a"                     => :needs_root
  "/a/b /a /a/b", "/a/b"                           => :get_back(0, [[2], [1]])
  "/a/b /a /a/b/c", "/a/b/c/d"                     => :reaches_closer(0)
  "/data /data/a /data /data/b", "/data"           => :get_back(0, [[3], [2]])
  "/a/b/c /a/x /a/b /a/y /a/b/z /a /a/y", "/a/b/c" => :get_back(0, [[6], [5], [4], [2]])
  "/a/b/c /a /a/b /a/y", "/a/b/c"                  => :get_back(0, [[3], [2], [1]])
  "/a/b /a /a /a/x /a/y /a/x", "/a/b"              => :get_back(0, [[5, 3], [4], [2, 1]])
}

// Takes a source, a mount point and a type for each line, and gives the plan for /d/x.
fn plan_among(lines: Str) -> Plan {
  mounts = SavedTable.read(lines.split(';').map(line => "{line} rw 0 0\n").join("")).mounts
  place = Place.parse("/d/x") else panic("the path isn't absolute")
  culprits = replay.find_culprits(mounts)
  plan(mounts, culprits, find_hidden(mounts, culprits), place)
}

test plan_among {
  "a /d t; b /d t; n /d t; n /d t"       => :get_back(1, [[3, 2]])
  "n /d t; a /d t; n /d t; n /d t"       => :get_back(1, [[3, 2]])
  "a /d t; n /d u; n /d t; n /d t"       => :get_back(1, [[3, 2]])
  "a /d t; b /d t; b /d t; n /d t"       => :get_back(2, [[3]])
  "a /d t; n /d ramfs; n /d ramfs"       => :get_back(1, [[2]])
  "a /d t; n /d devtmpfs; n /d devtmpfs" => :get_back(0, [[2, 1]])
  "a /d t; b /d t; n /d/x t; n /d/x t"   => :get_back(2, [[3]])
  "a /d/x t; n /d/x t; n /d t"           => :get_back(1, [[2]])
  "a /d/x t; b /d t; n /d/x t; n /d/x t" => :get_back(0, [[3, 2], [1]])
  "a /d t; r / t; n /d t; n /d t"        => :needs_root
  "a /d t; n /d t; n /d t; p /d/x t"     => :reaches_closer(1)
}

// Unmounts `steps` as the kernel would, and gives the mount that `path` then reaches. Gives none if
// a step isn't on top at its place, or still has a mount attached to it.
fn follow(points: [Names], steps: [Size], path: [Name]) -> Size? {
  var parents = List<Size?>()
  for point in points { parents.push(walk(points, parents, point)) }

  for step in steps {
    if walk(points, parents, points[step]) != step or parents.has(some(step)) { return none }
    parents[step] = step  // No walk gets to a mount that's only attached to itself.
  }

  walk(points, parents, path)
}

// Each mount is at a spot, and may be a trigger. Returns whether there were steps to try.
fn expect_steps_work(made: [(Spot, Bool)], path: Names) -> Bool {
  points = made.map(((spot, _)) => spot.names())
  mounts = List.filled_by(made.size, at => Mount {
    line_number: at + 1,
    source: [],
    place: Place.parse(spelled(points[at])) else panic("the path isn't absolute"),
    filesystem_type: if made[at].1 { "autofs" } else { "fs" },
    is_trigger: made[at].1,
  })

  place = Place.parse(spelled(path)) else panic("the path isn't absolute")
  culprits = replay.find_culprits(mounts)
  hidden = find_hidden(mounts, culprits)
  :get_back(target, batches) = plan(mounts, culprits, hidden, place) else return false
  steps = batches.flat_map(batch => batch)

  expect follow(points, steps, path) == target
  for skipped in steps {
    expect follow(points, steps.filter(step => step != skipped), path) != target
  }

  true
}

test "the steps work on a tree of mounts, and none can be skipped" (
  made: List<(Spot, Bool)>,
  spot: Spot,
) {
  _ = expect_steps_work(made, spot.names())

  // A late mount on / rules out all steps, so also try the rest without those.
  _ = expect_steps_work(made.filter(((at, _)) => at is not :root), spot.names())
}

test "the steps work for every four mounts in and around /data, and none can be skipped" {
  choices = [Spot.data, :data_old, :data_old_old, :data_data].flat_map(spot => [
    (spot, false),
    (spot, true),
  ])
  var plan_count = 0
  for number in 0..choices.size.pow(4) {
    made = List.filled_by(4, at => choices[number / choices.size.pow(at) % choices.size])
    for spot in Spot.all {
      if expect_steps_work(made, spot.names()) { plan_count += 1 }
    }
  }

  expect plan_count > 1000
}

// Each mount is at a spot, and has a source. They're made after a cover on /data, so all are steps.
// Returns whether all repeats could share a line.
fn expect_repeats_share(made: [(Spot, Text)]) -> Bool {
  listed = [(Spot.data_old_old, "buried"), (Spot.data, "a")] + made
  points = listed.map(((spot, _)) => spot.names())
  lines = listed.map(((spot, source)) => "{source} {spelled(spot.names())} fs rw 0 0\n")
  mounts = SavedTable.read(lines.join("")).mounts
  culprits = replay.find_culprits(mounts)
  :get_back(0, batches) = plan(mounts, culprits, find_hidden(mounts, culprits), mounts[0].place)
    else panic("the first mount isn't the one to get back")
  expect follow(points, batches.flat_map(batch => batch), points[0]) == 0

  // The ticket has all repeats share a line, and that stands wherever it can be followed.
  steps = List.filled_by(mounts.size - 1, turn => Size(mounts.size - 1 - turn))
  as_asked = steps.group_by(step => listed[step]).values()
  can_be_followed = follow(points, as_asked.flat_map(batch => batch), points[0]) == 0
  expect (batches == as_asked) == can_be_followed
  can_be_followed
}

test "all repeats share a line exactly when that can be followed on a tree of mounts" {
  choices: List<(Spot, Text)> = [
    (:data, "a"),
    (:data, "b"),
    (:data_old, "a"),
    (:data_data, "a"),
    (:data_data, "b"),
  ]
  table_count = choices.size.pow(4)
  var shared_count = 0
  for number in 0..table_count {
    made = List.filled_by(4, at => choices[number / choices.size.pow(at) % choices.size])
    if expect_repeats_share(made) { shared_count += 1 }
  }

  expect 100 < shared_count < table_count - 100
}
