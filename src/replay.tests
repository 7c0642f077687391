fn mounts_at(paths: [Text]) -> List<Mount> {
  List.filled_by(paths.size, at => Mount {
    line_number: at + 1,
    source: [],
    place: Place.parse(paths[at]) else panic("the path isn't absolute"),
    filesystem_type: [],
  })
}

// Takes mount points with spaces between them, and gives each one's culprit, or "-".
fn culprits_of(paths: Str) -> Text {
  find_culprits(mounts_at(paths.words().map(path => "{path}")))
    .map(culprit => if culprit is some(at) { "{at}" } else { "-" })
    .join(" ")
}

test culprits_of {
  ""                           => ""
  "/data /data"                => "1 -"
  "/data/photos /data"         => "1 -"
  "/data /data/photos"         => "- -"
  "/database /data"            => "- -"
  "/data /database"            => "- -"
  "/data/ //data"              => "1 -"
  "/proc /dev /"               => "2 2 -"
  "/data /data /data"          => "1 2 -"
  "/data/a /data /data/a"      => "1 - -"
  "/data/a/b /data/a /data /x" => "1 2 - -"
  "/data/a/b /data /data/a"    => "1 - -"
}

// One name is a prefix of another, and there are few, so that generated mounts often overlap.
type Name = data | database | old
type Names = List<Name> where it.size <= 3

fn spelled(names: [Name]) -> Text { "/" + names.map(name => name.name).join("/") }

fn is_at_or_above(outer: [Name], inner: [Name]) -> Bool { inner.first_items(outer.size) == outer }

test "the culprits match making the mounts one at a time" (points: List<Names>) {
  var expected = List<Size?>()
  for at, point in points {
    for earlier in 0..at {
      if expected[earlier] is none and is_at_or_above(point, points[earlier]) {
        expected[earlier] = at
      }
    }

    expected.push(none)
  }

  expect find_culprits(mounts_at(points.map(point => spelled(point)))) == expected
}
