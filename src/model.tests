// A plain model of the whole command, written from SPEC.md and NOTES.md. It makes up a table, and
// works out the report from what it put in each line, so it shares no code with the program.

// One name is a prefix of another, and there are few, so that generated mounts often overlap.
pub type Name = data | database | old
pub type Names = List<Name> where it.size <= 3

// Fewer places still, for tests in which mounts have to pile up.
pub type Spot = root | data | data_old | data_old_old | data_data | database

pub table Spot.names(self) -> Names {
  :root         => []
  :data         => [:data]
  :data_old     => [:data, :old]
  :data_old_old => [:data, :old, :old]
  :data_data    => [:data, :data]
  :database     => [:database]
}

// Each kind of line, with POINT for its mount point, and what the operator is told about it.
pub table Kind  | text: Str                             | is_replayed: Bool | warning: Str {
  whole         | "dev POINT fs rw 0 0"                 | true              | ""
  untidy        | " \tdev\t/x/.././POINT//  fs rw 1 2 " | true              | ""
  blank         | " "                                   | false             | ""
  comment       | "# dev POINT fs rw 0 0"               | false             | ""
  hash_source   | "#dev POINT fs rw 0 0"                | false             | is_doubtful
  hash_cut      | "#dev POINT"                          | false             | is_doubtful
  hash_spaced   | "#dev POINT fs rw old 0 0"            | false             | is_doubtful
  path_comment  | "# POINT as saved"                    | false             | ""
  one_number    | "dev POINT fs rw 0"                   | true              | lacks_fields
  no_options    | "dev POINT fs"                        | true              | lacks_fields
  no_type       | "dev POINT"                           | false             | "ends at its mount point, which may have been cut short"
  no_point      | "dev"                                 | false             | "has no mount point"
  relative      | "dev .POINT fs rw 0 0"                | false             | "has no mount point that starts with /"
  three_numbers | "dev POINT fs rw 0 0 0"               | false             | has_strays
  bare_space    | "dev POINT old fs rw 0"               | false             | has_strays
  no_middle     | "dev POINT 0 0"                       | false             | has_strays
  into_comment  | "dev POINT  # note"                   | false             | has_strays
  zero_byte     | "dev POINT\0 fs rw 0 0"               | false             | "holds a zero byte, so it may have been cut short"
  ignored       | "dev POINT autofs ignore 0 0"         | false             | is_ignored
}

const is_doubtful = "reads as a comment, but may be a mount whose source starts with #"
const lacks_fields = "lacks its last fields, so it may have been cut short"
const has_strays = "has stray fields, so its mount point may have been split or cut short"
const is_ignored = "is passed over by the C library, as an autofs mount marked \"ignore\" is"
const lacks_ending = "has no line ending, so the table may have been cut short there"

const root_note = """
  Note: a mount listed before / may have been moved onto it at boot, as /proc, /sys and /dev
  often are. It would then still be visible, which line order can't show.

  """

// What a line has for its source, type and options.
pub table Filesystem | source: Str | type_name: Str | options: Str {
  plain              | "dev"       | "fs"           | "rw"
  spare              | "spare"     | "fs"           | "rw"
  rootfs             | "dev"       | "rootfs"       | "rw"
  direct             | "dev"       | "autofs"       | "rw,direct,fd=7"
  offset             | "dev"       | "autofs"       | "offset"
  indirect           | "dev"       | "autofs"       | "rw,indirect"
  tmpfs              | "dev"       | "tmpfs"        | "rw"
  ramfs              | "dev"       | "ramfs"        | "rw"
  devtmpfs           | "dev"       | "devtmpfs"     | "rw"
  not_autofs         | "dev"       | "fuse"         | "direct"
}

pub data Line { kind: Kind, point: Names, filesystem: Filesystem = :plain }
pub data MadeUpTable { lines: List<Line>, uses_crlf: Bool = false, lacks_last_ending: Bool = false }

data Mounted {
  line_number: Int,
  source: Text,
  point: Names,
  type_name: Text,
  is_trigger: Bool,
  culprit: Size? = none,
}

pub fn spelled(names: [Name]) -> Text { "/" + names.map(name => name.name).join("/") }

pub fn is_at_or_above(outer: [Name], inner: [Name]) -> Bool {
  inner.first_items(outer.size) == outer
}

// Follows a path a name at a time, as the kernel does, crossing each mount that's attached where it
// stands. A mount is attached to its parent, which is none for the bare directory tree.
pub fn walk(points: [Names], parents: [Size?], path: [Name]) -> Size? {
  var current: Size? = none
  for depth in 0..=path.size {
    for at, parent in parents {
      if parent == current and points[at] == path[..depth] { current = at }
    }
  }

  current
}

fn Line.text(self) -> Text {
  @kind.text
    .replace("dev", @filesystem.source)
    .replace("POINT", spelled(@point))
    .replace(" fs", " {@filesystem.type_name}")
    .replace(" rw", " {@filesystem.options}")
}

pub fn MadeUpTable.text(self) -> Text {
  ending = if @uses_crlf { "\r\n" } else { "\n" }
  text = @lines.map(line => line.text()).join(ending)
  if @lines.is_empty() or @lacks_last_ending { text } else { text + ending }
}

fn MadeUpTable.listed(self) -> List<Mounted> {
  var mounts = List<Mounted>()
  for at, line in @lines {
    if line.kind.is_replayed {
      mounts.push(Mounted {
        line_number: at + 1,
        source: line.filesystem.source,
        point: line.point,
        type_name: line.filesystem.type_name,
        is_trigger: line.filesystem is :direct | :offset and line.kind is not :no_options,
      })
    }
  }

  mounts
}

// Gives the mounts in boot order, and the line that says so if any was moved.
fn booted(listed: [Mounted]) -> (List<Mounted>, Text) {
  root = listed.first_where(mount => mount.point.is_empty() and mount.type_name != "rootfs")
    else return (listed, "")
  line = root.line_number
  ordered = listed.sorted_by(mount => {
    if mount.line_number < line and not mount.point.is_empty() {
      (line, 1)
    } else {
      (mount.line_number, 0)
    }
  })

  if ordered == listed { return (listed, "") }
  (
    ordered,
    "Exception: mounts listed before the root (line {line}) are taken as moved onto it at boot.\n",
  )
}

// Makes the mounts one at a time. Each buries those still in sight at its place or below it.
fn replayed(ordered: [Mounted]) -> List<Mounted> {
  var mounts = List<Mounted>()
  for mount in ordered {
    position = mounts.size
    for edit earlier in mounts {
      if earlier.culprit is none and is_at_or_above(mount.point, earlier.point) {
        earlier.culprit = position
      }
    }

    mounts.push(mount)
  }

  mounts
}

fn MadeUpTable.warnings(self) -> Text {
  var text = ""
  for at, line in @lines {
    outcome = if line.kind.is_replayed { "It was replayed." } else { "It was left out." }
    if line.kind.warning != "" {
      text.add("Warning: line {at + 1} {line.kind.warning}. {outcome}\n")
    }

    if at + 1 == @lines.size and @lacks_last_ending {
      text.add("Warning: line {at + 1} {lacks_ending}. {outcome}\n")
    }
  }

  text
}

fn Mounted.label(self) -> Text {
  "{spelled(@point)} ({@source}, {@type_name}, line {@line_number})"
}

fn is_expected(mount: Mounted, culprit: Mounted) -> Bool {
  if mount.type_name == "rootfs" { return mount.point.is_empty() }
  mount.is_trigger and culprit.point == mount.point and culprit.type_name != "autofs"
}

fn reached_by(mounts: [Mounted], path: [Name]) -> Mounted? {
  mounts
    .filter(mount => mount.culprit is none and is_at_or_above(mount.point, path))
    .max_by(mount => mount.point.size)
}

fn path_answer(mounts: [Mounted], path: [Name]) -> Text {
  var text = "Path: {spelled(path)}, if it crosses no symbolic link\n"
  holders = mounts.filter(mount => is_at_or_above(mount.point, path))
  reached = reached_by(mounts, path) else return "{text}  is on no mount in this table\n"
  text.add("  reaches {reached.label()}\n")
  for mount in reverse holders {
    if mount != reached { text.add("  and not, beneath it, {mount.label()}\n") }
  }

  text
}

// Takes the steps in the order that they're unmounted. Each joins the first line of its repeats,
// unless it would then go before a step at, above or inside its place.
fn shared_lines(steps: [Mounted]) -> List<List<Mounted>> {
  var lines = List<List<Mounted>>()
  for step in steps {
    joined = List.filled_by(lines.size, at => at).first_where(at => {
      first = lines[at][0]
      (first.point, first.source, first.type_name) == (step.point, step.source, step.type_name)
        and not lines[at + 1..].any(
          line => is_at_or_above(line[0].point, step.point)
            or is_at_or_above(step.point, line[0].point)
        )
    })

    if joined is some(at) { lines[at].push(step) } else { lines.push([step]) }
  }

  lines
}

// `hidden` has the positions of the hidden mounts.
fn steps_answer(mounts: [Mounted], hidden: [Size], path: [Name]) -> Text {
  holders = hidden.filter(at => is_at_or_above(mounts[at].point, path))
  latest = holders.max_by(at => (mounts[at].point.size, at))
    else return "No steps: no hidden mount holds this path.\n"
  reached = reached_by(mounts, path) else panic("a hidden mount's culprit holds the path too")
  tied = holders.filter(at => mounts[at].point == mounts[latest].point)
  rest = tied.filter(at => {
    mount = mounts[at]
    mount.type_name is "tmpfs" | "ramfs"
      or (mount.point, mount.source, mount.type_name)
        != (reached.point, reached.source, reached.type_name)
  })

  target = rest.last() else latest
  var covers = List<Mounted>(), steps = List<Mounted>()
  for mount in mounts[target + 1..] {
    if is_at_or_above(mount.point, mounts[target].point) { covers.push(mount) }
    if covers.any(cover => is_at_or_above(cover.point, mount.point)) { steps.push(mount) }
  }

  if steps.any(step => step.point.is_empty()) { return "No steps: / would have to be unmounted.\n" }
  if reached.point.size > mounts[target].point.size {
    return "No steps: this path reaches a closer mount than the hidden one. "
      + "To get that back, give {spelled(mounts[target].point)} as PATH.\n"
  }

  var text = "To get back {mounts[target].label()}, unmount in this order:\n"
  for line in shared_lines(steps.reversed()) {
    step = line[0]
    ending = line[line.size - 1].line_number
    count = if line.size > 1 {
      ", {line.size.with_commas()} times, ending with line {ending}"
    } else {
      ""
    }

    remark = if step.type_name is "tmpfs" | "ramfs" { ", whose files may be lost" } else { "" }
    text.add("  {step.label()}{count}{remark}\n")
  }

  text
}

// Returns what the command should print, and its exit code.
pub fn MadeUpTable.expected(self, path: Names?, is_rescue: Bool) -> (Text, u8) {
  (ordered, exception) = if is_rescue { booted(@listed()) } else { (@listed(), "") }
  mounts = replayed(ordered)
  var hidden = "", note = "", hidden_at = List<Size>()
  for at, mount in mounts {
    by = mount.culprit else continue
    culprit = mounts[by]
    height = if culprit.point == mount.point { "at the same place" } else { "higher up" }
    is_hidden = not (is_rescue and is_expected(mount, culprit))
    hidden.add(if is_hidden { "Hidden" } else { "Expected" })
    hidden.add(": {mount.label()}\n  covered {height} by {culprit.label()}")
    if culprit.culprit is some(next) {
      hidden.add(", itself hidden by line {mounts[next].line_number}")
    }

    hidden.add("\n")
    if is_hidden { hidden_at.push(at) }
    if not is_rescue and culprit.point.is_empty() and not mount.point.is_empty() {
      note = root_note
    }
  }

  warnings = @warnings()
  hidden_count = hidden_at.size
  noun = if mounts.size == 1 { "mount" } else { "mounts" }
  tally = "{hidden_count.with_commas()} of {mounts.size.with_commas()} {noun} hidden"
  (verdict, exit_code) = if mounts.is_empty() {
    ("INCOMPLETE. No mount could be read from the table", 3)
  } else if warnings != "" {
    ("INCOMPLETE. {tally}, going only by what could be read", 3)
  } else {
    (tally, if hidden_count > 0 { 1 } else { 0 })
  }

  answer = if path is some(names) { path_answer(mounts, names) } else { "" }
  steps = match path {
    some(_) if is_rescue and exit_code == 3 => "No steps: the verdict is incomplete.\n"
    some(names) if is_rescue => steps_answer(mounts, hidden_at, names)
    else => ""
  }

  var text = "This report takes line order as mount order.\n{exception}"
  for section in [hidden, note, answer, steps, warnings, "Verdict: {verdict}.\n"] {
    if section != "" { text.add("\n{section}") }
  }

  (text, u8(exit_code))
}
