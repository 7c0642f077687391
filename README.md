# Find the Buried Mounts

Replays a saved mount table, and shows which filesystems are hidden under later mounts and which mount covers each. Given a path, it also tells which filesystem someone would reach there. It takes line order as mount order.

The GNU C library's `getmntent_r` parses each line, in a sandbox. All the checks and decisions are in Stet.

## Running it
It needs Linux, glibc and a C compiler. `stet build` writes tmp/main, and the folder tmp/main.foreign that has to stay beside it.

    tmp/main TABLE [PATH]

TABLE is a copy of /proc/mounts or /etc/mtab, or `-` for standard input. PATH is an absolute path on the machine that the table came from.

    $ tmp/main samples/after-reboot.mounts /data/photos
    This report takes line order as mount order.

    Hidden: /data/photos (/dev/sdb1, ext4, line 3)
      covered higher up by /data (/dev/sdd1, xfs, line 5)
    Hidden: /mnt/backups (nas:/backups, nfs4, line 7)
      covered at the same place by /mnt/backups (/dev/sde1, ext4, line 8)

    Path: /data/photos, if it crosses no symbolic link
      reaches /data (/dev/sdd1, xfs, line 5)
      and not, beneath it, /data/photos (/dev/sdb1, ext4, line 3)
      and not, beneath it, / (/dev/sda1, ext4, line 1)

    Verdict: 2 of 8 mounts hidden.

`tmp/main samples/damaged.mounts` shows the warnings for lines that are cut short or lack a mount point.

| Exit code | Meaning |
|-|-|
| 0 | No mount is hidden |
| 1 | Some mounts are hidden |
| 2 | The command line is wrong, the table can't be read, or the report can't be written |
| 3 | The verdict is incomplete, whether or not hidden mounts were found |

## What's proved
The proofs run from the bytes of the table to the printed report and the exit code, apart from the step that C takes. They're about runs that finish: nothing proves that the program can't panic or run out of memory.

Reading the table:
- Each line is read once, in order, under its own number. Every line's mount and warning is kept, in that order, and the only other warning is for a missing last line ending.
- Each line that isn't blank or a comment gives a mount or a warning. It goes whole to C, unless it holds a zero byte or is too long. If so, or if C passes over it, it's left out with a warning.

Of the fields that C returns for a line:
- The line is replayed exactly when its mount point is absolute, a type that doesn't start with `/` follows it, and nothing but up to two numbers follows its options. So a mount point at which the line stops is never blamed.
- It passes without a warning exactly when it's replayed, has options, and ends in both numbers. A warning names a flaw that the line has.
- Its mount has that source, mount point and type, and the line's number.

Of a mount point or a PATH:
- It stands for the place that it names, once `.`, `..` and extra slashes are resolved by spelling. One that has none of those is kept byte for byte.
- One place is at or above another exactly when its whole names begin the other's, so /data is never blamed for /database, and no mount is blamed on one inside it.

Of the mounts that were read:
- One is found hidden exactly when a later one is at the same place or higher up, and the first of those is the culprit.
- A path reaches a mount whenever one holds it. That mount isn't hidden, and no visible one is closer to the path.

Of the report:
- It opens with the sentence on line order. Whatever the verdict, it lists every hidden mount with its culprit and their line numbers, what PATH reaches, and every warning. It holds nothing but what src/report_layout.stet sets out.
- The verdict is incomplete exactly when there's a warning or no mount was read. Otherwise it's "all visible" exactly when no mount is hidden.
- A command line that's accepted always leads to a run, on the TABLE and PATH that were parsed from it.
- If the table is read and the report is written, what's printed is the report on that table, and the exit code is 0, 1 or 3 as its verdict says. If either fails, the code is 2.

## What's only tested
- **The C code and glibc's parsing.** The proofs allow any fields that fit in the line, so only tests show that they're the line's own, with escapes such as `\040` decoded.
- **Telling a comment from a mount whose source starts with `#`,** which gets a warning.
- **The command line:** how it's parsed into TABLE and PATH, and that a wrong one exits with 2.
- **Some wording:** the sentence for each flaw, and the note on `/`. When they appear is proved.
- **That no field can put a control character in the report.** Which bytes are written in octal is proved, but not the digits.
- **Speed,** on tables of 200,000 lines, on mount points 500,000 names deep, and on thousands of different depths. So is the report's size, when a field is very long.

The whole output and the exit code are also compared with a plain model, on generated tables with and without damaged lines. The replay is compared with a model that walks a tree of mounts as the kernel does.

## What's checked at run time
It's checked on every call that the fields from C are no longer, in all, than their line.

## What can't be noticed
A copy that was cut exactly between two lines looks whole. So does one that lost a stretch of bytes, if what's left still has the shape of a whole line.
