# Find the Buried Mounts

Replays a saved mount table, and shows which filesystems are hidden under later mounts and which mount covers each. Given a path, it also tells which filesystem someone would reach there. It takes line order as mount order. With `--rescue`, it allows for how a real machine boots, and says what to unmount to get a buried directory back.

The GNU C library's `getmntent_r` parses each line, in a sandbox. All the checks and decisions are in Stet.

## Running it
It needs Linux, glibc and a C compiler. `stet build` writes tmp/main, and the folder tmp/main.foreign that has to stay beside it.

    tmp/main [--rescue] TABLE [PATH]

TABLE is a copy of /proc/mounts or /etc/mtab, or `-` for standard input. PATH is an absolute path on the machine that the table came from.

    $ tmp/main samples/after-reboot.mounts /data/photos
    This report takes line order as mount order.

    Hidden: /data/photos (/dev/sdb1, ext4, line 3)
      covered higher up by /data (/dev/sdd1, xfs, line 5)
    Hidden: /mnt/backups (nas:/backups, nfs4, line 7)
      covered at the same place by /mnt/backups (/dev/sde1, ext4, line 8)

    Path: /data/photos, if it crosses no symbolic link
      reaches /data (/dev/sdd1, xfs, line 5)
      and not, beneath it, /data/photos (/dev/sdb1, ext4, line 3)
      and not, beneath it, / (/dev/sda1, ext4, line 1)

    Verdict: 2 of 8 mounts hidden.

`tmp/main samples/damaged.mounts` shows the warnings for lines that are cut short or lack a mount point.

| Exit code | Meaning |
|-|-|
| 0 | No mount is hidden |
| 1 | Some mounts are hidden |
| 2 | The command line is wrong, the table can't be read, or the report can't be written |
| 3 | The verdict is incomplete, whether or not hidden mounts were found |

A mount point or PATH in the report can be pasted into bash, with its quotes. One that bash might act on is written as in `$'/home/u/a;id'`. Sources and types aren't quoted for a shell, so paste only the mount point.

## Rescuing a buried directory
A healthy machine's table lists /proc, /sys, /dev and /run before /, and keeps each automount's trigger under its filesystem, so a plain run calls them all hidden. `--rescue`, before or after TABLE and PATH, changes three things.

- **Boot order.** The root is the first replayed mount on / whose type isn't `rootfs`. Mounts listed before it, except those on /, count as made just after it, in their own order. Without a root, line order stands. Line numbers stay the table's.
- **Expected covers.** Two kinds of covered mount are listed as `Expected:`, and don't count as hidden for the verdict or the exit code. One is a `rootfs` on /. The other is an `autofs` with the option `direct` or `offset`, whose culprit is at the same place and isn't `autofs`.
- **Steps.** With PATH, it picks the hidden mount at or above PATH that's closest to it. On a tie, it passes over copies of the mount that PATH reaches, and takes the latest of the rest, or the latest copy if that's all there is. A copy has the same place, source and type, and isn't a `tmpfs` or `ramfs`. It lists what to unmount to get that back, and warns of each `tmpfs` or `ramfs`, whose files may be lost. It gives no steps if the verdict is incomplete, if no hidden mount holds PATH, or if / would have to be unmounted. Nor does it if PATH already reaches a closer mount than the hidden one, and it then says which PATH to give instead.

For example:

    $ tmp/main --rescue samples/real-machine.mounts /data/photos
    This report takes line order as mount order.
    Exception: mounts listed before the root (line 3) are taken as moved onto it at boot.

    Expected: /boot (systemd-1, autofs, line 4)
      covered at the same place by /boot (/dev/sda2, vfat, line 5)
    Hidden: /data/photos (/dev/sdb1, ext4, line 6)
      covered higher up by /data (/dev/sdd1, xfs, line 7)

    Path: /data/photos, if it crosses no symbolic link
      reaches /data (/dev/sdd1, xfs, line 7)
      and not, beneath it, /data/photos (/dev/sdb1, ext4, line 6)
      and not, beneath it, / (/dev/sda1, ext4, line 3)

    To get back /data/photos (/dev/sdb1, ext4, line 6), unmount in this order:
      /data/cache (tmpfs, tmpfs, line 8), whose files may be lost
      /data (/dev/sdd1, xfs, line 7)

    Verdict: 1 of 8 mounts hidden.

Steps with the same place, source and type are repeats, whatever their options, and share a line even if they aren't next to each other. It stands where the first of them stood, and says to unmount that place so many times in a row. `tmp/main --rescue samples/retrying.mounts /data/photos` gives these steps:

    To get back /data/photos (/dev/sdb1, ext4, line 2), unmount in this order:
      /data/cache (tmpfs, tmpfs, line 7), 2 times, ending with line 6, whose files may be lost
      /data (nas:/data, nfs4, line 5), 3 times, ending with line 3

Two repeats keep separate lines if a different step was mounted between them, at their place, above it or inside it, since they can't then be unmounted in a row. After mounts on /data, /data/cache and /data again, /data/cache has to go between the other two.

The program itself unmounts nothing. **A table can't show busy mounts or propagation,** so a step may fail because its filesystem is in use, or may also unmount something elsewhere.

## What's proved
The proofs run from the bytes that were read to the printed report and the exit code, apart from the splitting of a line into fields, which C does. They go by the table, and not by what a real kernel does. They're about runs that finish: nothing proves that the program can't panic or run out of memory.

Reading the table:
- Each line is read once, in order, under its own number. Every line's mount and warning is kept, in that order, and the only other warning is for a missing last line ending.
- Each line gives a mount or a warning, unless it's blank or reads as a `#` comment. Any other line goes whole to C, unless it holds a zero byte or is too long. If so, or if C skips it, it's left out with a warning.
- A line whose first word is `#` with more joined to it, and whose second starts with `/`, is left out with a warning, whatever follows.

Of the fields that C returns for a line:
- The line is replayed exactly when its mount point is absolute, a type follows it, and nothing but up to two numbers follows its options. A field that's all digits, or starts with `/` or `#`, is no type. So a mount point at which the line stops is never blamed.
- It passes without a warning exactly when it's replayed, has options, and ends in both numbers. A warning names a flaw that the line has.
- Its mount has that source, mount point and type, and the line's number. It's taken for an automount's trigger exactly when its type is `autofs` and `direct` or `offset` is a whole option.

Of a mount point or a PATH:
- `.`, `..` and extra slashes are resolved by spelling alone. A path that has none of those is kept byte for byte.
- Paths are compared a whole name at a time, so /data is never blamed for /database, and no mount is blamed on one inside it.

Of the mounts that were read:
- A mount counts as covered exactly when a later one is at the same place or higher up, and the first of those is the culprit. Without `--rescue`, later means on a later line, and every covered mount is hidden.
- If any mount is at or above PATH, the report names one that PATH reaches. That mount isn't covered, and no visible one is closer to PATH.

With `--rescue`:
- The mounts are replayed in boot order as it's given above, and none is lost or made up. The `Exception:` line appears exactly when a mount that isn't on / is listed before the root.
- Every mount that a later one covers in boot order is listed. It's expected if it's of the two kinds above, and otherwise hidden.
- The mount to get back is the closest hidden one at or above PATH. On a tie, it's the latest that isn't a copy of the one that PATH reaches, or the latest if they all are. Steps are given unless the verdict is incomplete, there's no such mount, / would have to be unmounted, or PATH reaches a deeper mount.
- There are never steps for a PATH that reaches a mount closer than every hidden one that holds it. Nor do steps uncover a copy of the mount that PATH reaches while anything else is hidden at that place.
- Each step belongs to exactly one line, and no other mount belongs to any. A shared line gives the number of its steps, and the table's line for the last.
- Two steps share a line exactly when they have the same place, source and type, and no different step was mounted between them at, above or inside that place. The steps of a line go latest first, and so do the lines, by their first steps.
- If you follow the lines in order, taking a shared line's steps in a row, each step names the mount then on top at its place, with nothing still mounted inside it. Afterwards PATH reaches the promised mount.
- No step is needless: it would keep PATH from that mount, or it's mounted on another step.

Of the report:
- It opens with the sentence on line order. Whatever the verdict, it lists every covered mount with its culprit and their line numbers, what PATH reaches, and every warning. It holds nothing but what src/report_layout.stet sets out.
- The verdict is incomplete exactly when there's a warning or no mount was read. The exit code is then 3. Otherwise it's 1 if a mount is hidden, and 0 if none is.
- A run that exits with a verdict's code has printed exactly that report, for the PATH and `--rescue` that were parsed from the command line. If the table can't be read or the report can't be written, the exit code is 2.

## What's only tested
- **The C code and glibc's parsing.** The proofs allow any fields that fit in the line, so only tests show that they're the line's own, with escapes such as `\040` decoded.
- **That other comments get no warning,** except one that looks like a whole line whose source is `#` alone.
- **The command line:** how it's parsed into TABLE, PATH and `--rescue`, that a right one gets a report, and that a wrong one exits with 2.
- **That the program reads TABLE itself,** from its first byte to its last.
- **Some wording:** the sentence for each flaw, and the note on `/`. When they appear is proved.
- **That no field can put a control character in the report.** Which bytes are written in octal is proved, but not the digits.
- **That bash takes a pasted mount point or PATH as one word, for just that place, and runs nothing.** Which paths get which quotes is proved. Every byte is tried in a real bash, in the C and UTF-8 locales.
- **Speed,** on tables of 200,000 lines, on mount points 500,000 names deep, and on thousands of different depths. So is the report's size, when a field is very long, and that `--rescue` takes about as long as a plain run on 100,000 mounts, with or without repeats.

The whole output and the exit code are also compared with a plain model, on generated tables with and without damaged lines, and with and without `--rescue`. The replay is compared with a model that walks a tree of mounts as the kernel does, and the steps are followed on that model, in the order of their lines. No test unmounts anything on a real kernel.

## What's checked at run time
It's checked on every call that the fields from C are no longer, in all, than their line.

## What can't be noticed
A copy that was cut exactly between two lines looks whole. So does one that lost a stretch of bytes, if what's left still has the shape of a whole line.

A line whose source starts with `#` can pass for a comment if it's cut before its mount point. So can one whose source is `#` alone, unless it has six words and ends in two numbers. Its mount is then left out with no warning, and so is the next line's, if the two ran together.

A mount point that may have been cut short is never blamed, with one limit: a damaged line that still seems to have a type can be blamed. `a /data old ext4` has a bare space, and `a /data rw 0 0` lost its middle, but each reads as a mount on /data that lacks its last fields. The verdict is then incomplete, unless what's left has the shape of a whole line.

Subvolumes or bind mounts of one device have the same source and type, so at one place they look like copies. `--rescue` may then pass over the one that has your files, and list it among the steps.
