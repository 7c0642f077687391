// buried-mounts TABLE
import cli
import io
import ./report { Report }
import ./saved_table { SavedTable }

// Shows which filesystems in a saved mount table are hidden under later mounts.
// Exits with 0 if none is, 1 if some are, 3 if the verdict is incomplete, and 2 on an error.
data Options {
  saved_table: cli.FileOrDash,  // a copy of /proc/mounts or /etc/mtab, or - for standard input
}

Options is cli.Cli { saved_table as "TABLE" }

fn run(options: Options) -> u8 {
  contents = io.reader_or_stdin(options.saved_table.path()).read_all()
  Report { text, verdict } = Report.of(SavedTable.read(contents))
  io.write_stdout(text)
  verdict.exit_code
}

fn main() -> u8 {
  options = cli.read<Options>("buried-mounts") catch e { return cli.report(e) }
  run(options) catch e { io.report(2, "buried-mounts: {e}") }
}
