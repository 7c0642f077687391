// buried-mounts [--rescue] TABLE [PATH]
import cli
import io
import system
import ./mntent
import ./places { Place }
import ./report { Report }
import ./saved_table { SavedTable }

// Shows which filesystems in a saved mount table are hidden under later mounts.
// Exits with 0 if none is, 1 if some are, 3 if the verdict is incomplete, and 2 on an error.
// With --rescue, mounts listed before the root count as moved onto it at boot, and a covered rootfs
// or an automount's trigger under its filesystem is expected, not hidden. With PATH too, it lists
// the steps to get back the closest hidden mount that holds PATH. It unmounts nothing itself.
// A table can't show busy mounts or propagation, so a step may fail, or unmount more elsewhere.
data Options {
  saved_table: cli.FileOrDash,  // a copy of /proc/mounts or /etc/mtab, or - for standard input
  path: Text?,                  // also show which filesystem this absolute path reaches
  rescue: Bool,                 // go by boot order, and say what to unmount to get PATH back
}

Options is cli.Cli { saved_table as "TABLE", path as "PATH" }

fn parse_query(path: Text?) -> Place? {
  claim if succeeds { (result is none) == (path is none) }
  claim if path is some(given) {
    if Place.parse(system.raw_name_bytes(given)) is some(place) {
      succeeds and result == place
    } else {
      fails
    }
  }

  Place.parse(system.raw_name_bytes(try path))
    else fail cli.invalid("buried-mounts", "PATH has to start with /")
}

fn run(table_path: Path?, query: Place?, is_rescue: Bool) -> u8 {
  // What's printed is the report on all that was read, and the exit code is its verdict's.
  claim before SavedTable.read(contents, limit) {
    io.Reader.read_all returned contents and limit == mntent.max_line_bytes
  }

  claim before io.reader_or_stdin(path) { path == table_path }
  claim if succeeds {
    any SavedTable.read returned saved {
      report = Report.of(saved, query, is_rescue)
      io.printed() == report.text and result == report.verdict.exit_code
    }
  }

  contents = io.reader_or_stdin(table_path).read_all()
  Report { text, verdict } = Report.of(SavedTable.read(contents), query, is_rescue)
  io.write_stdout(text)
  verdict.exit_code
}

fn main() -> u8 {
  // A sound command line always leads to a run, on the TABLE, PATH and option that it names.
  claim cli.read<Options>.calls.size == 1
  claim after cli.read<Options> returned options { parse_query(options.path) called }
  claim after parse_query returned query { run(_, query, _) called }
  claim before run(table_path, _, is_rescue) {
    any cli.read<Options> returned options {
      table_path == options.saved_table.path() and is_rescue == options.rescue
    }
  }

  claim before run(_, query, _) { parse_query returned query }
  claim every run returned code { result == code }
  claim if run failed _ { result == 2 }

  options = cli.read<Options>("buried-mounts") catch e { return cli.report(e) }
  query = parse_query(options.path) catch e { return cli.report(e) }
  run(options.saved_table.path(), query, options.rescue) catch e {
    io.report(2, "buried-mounts: {e}")
  }
}
