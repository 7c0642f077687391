import ./model { Names, is_at_or_above, spelled, walk }
import ./shorthand { mounts_of, place_of }

// Gives each mount's culprit, or "-".
fn culprits_of(lines: Str) -> Text {
  find_culprits(mounts_of(lines))
    .map(culprit => if culprit is some(at) { "{at}" } else { "-" })
    .join(" ")
}

test culprits_of {
  ""                              => ""
  "/data; /data"                  => "1 -"
  "/data/photos; /data"           => "1 -"
  "/data; /data/photos"           => "- -"
  "/database; /data"              => "- -"
  "/data; /database"              => "- -"
  "/data/; //data"                => "1 -"
  "/proc; /dev; /"                => "2 2 -"
  "/data; /data; /data"           => "1 2 -"
  "/data/a; /data; /data/a"       => "1 - -"
  "/data/a/b; /data/a; /data; /x" => "1 2 - -"
  "/data/a/b; /data; /data/a"     => "1 - -"
}

test "the culprits match making the mounts one at a time" (points: List<Names>) {
  var expected = List<Size?>()
  for at, point in points {
    for earlier in 0..at {
      if expected[earlier] is none and is_at_or_above(point, points[earlier]) {
        expected[earlier] = at
      }
    }

    expected.push(none)
  }

  expect find_culprits(mounts_of(points.map(point => spelled(point)).join(";"))) == expected
}

fn reached(lines: Str, path: Str) -> Size? { find_reached(mounts_of(lines), place_of(path)) }

test reached {
  "/; /data", "/data"                     => 1
  "/; /data", "/data/a/b"                 => 1
  "/; /data", "/database"                 => 0
  "/; /data; /data/a", "/data/b"          => 1
  "/; /data/a; /data", "/data/a"          => 2
  "/; /data/a; /data; /data/a", "/data/a" => 3
  "/data", "/home"                        => none
  "", "/"                                 => none
}

test "what's reached and what's covered match a walk down the tree of mounts" (
  points: List<Names>,
  path: Names,
) {
  var parents = List<Size?>()
  for point in points { parents.push(walk(points, parents, point)) }

  mounts = mounts_of(points.map(point => spelled(point)).join(";"))
  expect find_reached(mounts, place_of(spelled(path))) == walk(points, parents, path)
  for at, culprit in find_culprits(mounts) {
    expect (culprit is none) == (walk(points, parents, points[at]) == at)
  }
}
