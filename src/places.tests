import ./shorthand { place_of }

fn tidied(path: Str) -> Text? { Place.parse(path)?.path().utf8_lossy() }

test tidied {
  "/"                 => "/"
  "/data"             => "/data"
  "/data/"            => "/data"
  "//data///old/./"   => "/data/old"
  "/data/../database" => "/database"
  "/../.."            => "/"
  "/.../..a/.b"       => "/.../..a/.b"
  "/my disk"          => "/my disk"
  "data"              => none
  ""                  => none
}

fn holds(outer: Str, inner: Str) -> Bool { place_of(outer).contains(place_of(inner)) }

test holds {
  "/data", "/data"        => true
  "/data/", "/data"       => true
  "/data", "/data/a/b"    => true
  "/", "/data"            => true
  "/data", "/database"    => false
  "/data", "/data old"    => false
  "/data", "/Data"        => false
  "/data", "/srv/data"    => false
  "/data/photos", "/data" => false
  "/data", "/"            => false
}

test "a name keeps all of its bytes" (name: List<u8>) {
  path = concat(["/x", name.filter(byte => byte != '/')])
  expect place_of(path).path() == path
}
