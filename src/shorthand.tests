// How the tests of each module write a place and a table.
import ./places { Place }
import ./replay { Mount }
import ./saved_table { SavedTable }

pub fn place_of(path: [u8]) -> Place { Place.parse(path) else panic("the path isn't absolute") }

// Reads a table whose lines are `[SOURCE] MOUNT_POINT [TYPE [OPTIONS]]`, with semicolons between
// them, as in "/; nas /data nfs; /boot autofs direct". The defaults are dev, fs and rw.
pub fn mounts_of(lines: Str) -> List<Mount> {
  written = lines.split(';').filter(line => not line.is_blank()).map(line => in_full(line))
  SavedTable.read(written.join("")).mounts
}

fn in_full(line: Str) -> Text {
  var fields = line.words().map(word => "{word}")
  if fields[0].starts_with("/") { fields.insert(0, "dev") }
  if fields.size == 2 { fields.push("fs") }
  if fields.size == 3 { fields.push("rw") }
  "{fields.join(" ")} 0 0\n"
}

test in_full {
  "/data"                 => "dev /data fs rw 0 0\n"
  " nas /data"            => "nas /data fs rw 0 0\n"
  "/data xfs"             => "dev /data xfs rw 0 0\n"
  "a /boot autofs direct" => "a /boot autofs direct 0 0\n"
}
