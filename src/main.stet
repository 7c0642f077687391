// buried-mounts TABLE [PATH]
import cli
import io
import system
import ./places { Place }
import ./report { Report }
import ./saved_table { SavedTable }

// Shows which filesystems in a saved mount table are hidden under later mounts.
// Exits with 0 if none is, 1 if some are, 3 if the verdict is incomplete, and 2 on an error.
data Options {
  saved_table: cli.FileOrDash,  // a copy of /proc/mounts or /etc/mtab, or - for standard input
  path: Text?,                  // also show which filesystem this absolute path reaches
}

Options is cli.Cli { saved_table as "TABLE", path as "PATH" }

fn parse_query(path: Text?) -> Place? {
  Place.parse(system.raw_name_bytes(try path))
    else fail cli.invalid("buried-mounts", "PATH has to start with /")
}

fn run(table_path: Path?, query: Place?) -> u8 {
  contents = io.reader_or_stdin(table_path).read_all()
  Report { text, verdict } = Report.of(SavedTable.read(contents), query)
  io.write_stdout(text)
  verdict.exit_code
}

fn main() -> u8 {
  options = cli.read<Options>("buried-mounts") catch e { return cli.report(e) }
  query = parse_query(options.path) catch e { return cli.report(e) }
  run(options.saved_table.path(), query) catch e { io.report(2, "buried-mounts: {e}") }
}
