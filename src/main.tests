// The command line and the exit codes. These tests run the real main, with the real C library, on a
// simulated machine. So do those in scenes/, which has a file for each subject of the report.
import server/scenarios { CommandResult, run_command }

pub const after_reboot: Str = embed "../samples/after-reboot.mounts"
pub const damaged: Str = embed "../samples/damaged.mounts"

// Runs the command with `saved` in the file t, and `input` on standard input.
pub fn run_tool(arguments: Str, saved: Str = "", input: Str = "") -> CommandResult {
  var ran = CommandResult {}
  scenarios.run(main, autostart: false, files: [("t", saved)], () => {
    ran = run_command(arguments, input: input)
  })

  ran
}

test "only a whole table with nothing hidden exits with 0" with scenarios {
  opening = "This report takes line order as mount order.\n\n"
  expect run_tool("-", input: "sda / ext4 rw 0 0\n")
    == CommandResult { stdout: "{opening}Verdict: 0 of 1 mount hidden.\n" }
  expect run_tool("-", input: "") == CommandResult {
    exit_code: 3,
    stdout: "{opening}Verdict: INCOMPLETE. No mount could be read from the table.\n",
  }

  expect run_tool("-", input: "a / t o 0 0\nb / t o 0 0\nc\n").exit_code == 3
}

test "a missing table is an error" with scenarios {
  expect run_tool("x")
    == CommandResult { exit_code: 2, stderr: "buried-mounts: \"x\": no such file or folder\n" }
  expect run_tool("").exit_code == 2
}

test "a relative path is refused" with scenarios {
  refused = run_tool(each("t data", "t data/photos"), after_reboot)
  expect refused.exit_code == 2 and refused.stdout == ""
  expect refused.stderr.contains("PATH has to start with /")
}

test "--rescue can stand before, between or after TABLE and PATH" with scenarios {
  input = "proc /proc proc rw 0 0\nsda / ext4 rw 0 0\n"
  arguments = each("--rescue - /proc", "- --rescue /proc", "- /proc --rescue")
  ran = run_tool(arguments, input: input)
  expect ran.exit_code == 0 and ran.stdout.contains("reaches /proc (proc, proc, line 1)")
}
