# Find the Buried Mounts

When a directory full of files looks empty after a reboot, another filesystem may have been mounted over it. This command reads a saved copy of the machine's mount table, and shows which filesystems are hidden and which mount is to blame for each. Given a path, it also tells which filesystem someone would reach there. With `--rescue`, it says what to unmount to get a buried directory back. It never unmounts anything itself.

It takes line order as mount order. A mount is *covered* if a later one is at the same place or higher up, and the first of those is its *culprit*. A covered mount is *hidden*, unless `--rescue` expects that cover on a healthy machine.

The GNU C library's `getmntent_r` parses each line, in a sandbox. All the checks and decisions are in Stet.

## Running it
It needs Linux, glibc and a C compiler. `stet build` writes tmp/main, and the folder tmp/main.foreign that has to stay beside it.

    tmp/main [--rescue] TABLE [PATH]

TABLE is a copy of /proc/mounts or /etc/mtab, or `-` for standard input. PATH is an absolute path on the machine that the table came from. For example:

    $ tmp/main samples/after-reboot.mounts /data/photos
    This report takes line order as mount order.

    Hidden: /data/photos (/dev/sdb1, ext4, line 3)
      covered higher up by /data (/dev/sdd1, xfs, line 5)
    Hidden: /mnt/backups (nas:/backups, nfs4, line 7)
      covered at the same place by /mnt/backups (/dev/sde1, ext4, line 8)

    Path: /data/photos, if it crosses no symbolic link
      reaches /data (/dev/sdd1, xfs, line 5)
      and not, beneath it, /data/photos (/dev/sdb1, ext4, line 3)
      and not, beneath it, / (/dev/sda1, ext4, line 1)

    Verdict: 2 of 8 mounts hidden.

A line that may have been cut short, or that lacks a mount point, gets a warning in the report, as `tmp/main samples/damaged.mounts` shows. The verdict is incomplete if there's any warning, or if the table has no mounts.

| Exit code | Meaning |
|-|-|
| 0 | No mount is hidden |
| 1 | Some mounts are hidden |
| 2 | The command line is wrong, the table can't be read, or the report can't be written |
| 3 | The verdict is incomplete, whether or not hidden mounts were found |
| 101 | The program had to stop, as it does if the C process can't be used |

A mount point or PATH in the report can be pasted into bash, with its quotes. One that bash might act on is written as in `$'/home/u/a;id'`. Sources and types aren't quoted for a shell, so paste only the mount point.

## Rescuing a buried directory
A healthy machine's table lists /proc, /sys, /dev and /run before /, and keeps each automount's trigger under its filesystem, so a plain run calls them all hidden. `--rescue`, before or after TABLE and PATH, changes three things.

- **Boot order.** The root is the first replayed mount on / whose type isn't `rootfs`. Mounts listed before it, except those on /, count as made just after it, in their own order. Without a root, line order stands. Line numbers stay the table's.
- **Expected covers.** Two kinds of covered mount are listed as `Expected:`, and don't count as hidden for the verdict or the exit code. One is a `rootfs` on /. The other is an `autofs` with the option `direct` or `offset`, whose culprit is at the same place and isn't `autofs`.
- **Steps.** With PATH, it lists what to unmount to get a buried mount back.

The mount to get back is the hidden one at or above PATH that's closest to it. On a tie, `--rescue` passes over copies of the mount that PATH reaches, and takes the latest of the rest, or the latest copy if that's all there is. A copy has the same place, source and type, and isn't a `tmpfs` or `ramfs`. The steps warn of each `tmpfs` or `ramfs`, whose files may be lost.

There are no steps if the verdict is incomplete, if no hidden mount holds PATH, or if / would have to be unmounted. Nor are there any if PATH already reaches a closer mount than the hidden one, and the report then says which PATH to give instead.

Here is a rescue on a table like a real machine's:

    $ tmp/main --rescue samples/real-machine.mounts /data/photos
    This report takes line order as mount order.
    Exception: mounts listed before the root (line 3) are taken as moved onto it at boot.

    Expected: /boot (systemd-1, autofs, line 4)
      covered at the same place by /boot (/dev/sda2, vfat, line 5)
    Hidden: /data/photos (/dev/sdb1, ext4, line 6)
      covered higher up by /data (/dev/sdd1, xfs, line 7)

    Path: /data/photos, if it crosses no symbolic link
      reaches /data (/dev/sdd1, xfs, line 7)
      and not, beneath it, /data/photos (/dev/sdb1, ext4, line 6)
      and not, beneath it, / (/dev/sda1, ext4, line 3)

    To get back /data/photos (/dev/sdb1, ext4, line 6), unmount in this order:
      /data/cache (tmpfs, tmpfs, line 8), whose files may be lost
      /data (/dev/sdd1, xfs, line 7)

    Verdict: 1 of 8 mounts hidden.

Steps with the same place, source and type are repeats, whatever their options, and share a line even if they aren't next to each other. It stands where the first of them stood, and says to unmount that place so many times in a row. `tmp/main --rescue samples/retrying.mounts /data/photos` gives these steps:

    To get back /data/photos (/dev/sdb1, ext4, line 2), unmount in this order:
      /data/cache (tmpfs, tmpfs, line 7), 2 times, ending with line 6, whose files may be lost
      /data (nas:/data, nfs4, line 5), 3 times, ending with line 3

Two repeats keep separate lines if a different step was mounted between them, at their place, above it or inside it, since they can't then be unmounted in a row. After mounts on /data, /data/cache and /data again, /data/cache has to go between the other two.

Read the limits below before you follow any steps.

## Limits
The program goes only by the table, so **a clean verdict doesn't show that all is well.**
- Files in a plain directory that was mounted over aren't in any table, so the verdict can be clean while they're buried.
- The verdict can also be clean for a wrong mount on an automount's trigger, for a table with no root, and for a stray mount on a `rootfs` that's in use.
- A table doesn't show symbolic links, so the answer for PATH only holds if it crosses none.

**Some damage can't be noticed.**
- A copy that was cut exactly between two lines looks whole. So does one that lost a stretch of bytes, if what's left still has the shape of a whole line.
- A line whose source starts with `#` can pass for a comment if it's cut before its mount point. So can one whose source is `#` alone, unless it has six words and ends in two numbers. Its mount is then left out with no warning, and so is the next line's, if the two ran together.
- A damaged line that still seems to have a type can be blamed. `a /data old ext4` has a bare space, and `a /data rw 0 0` lost its middle, but each reads as a mount on /data that lacks its last fields. The verdict is then incomplete, unless what's left has the shape of a whole line.

**A rescue may give no steps, or steps that need care.**
- PATH has to be at or inside the buried mount. If /data/photos is buried, /data gets no steps for it.
- An `autofs` line marked `ignore`, or a bare space in a line's options, makes the verdict incomplete, so there are no steps.
- A table can't show busy mounts or propagation, so a step may fail because its filesystem is in use, or may also unmount something elsewhere.
- Only `tmpfs` and `ramfs` get the remark that their files may be lost, though other filesystems live in memory too.
- Subvolumes or bind mounts of one device have the same source and type, so at one place they look like copies. `--rescue` may then pass over the one that has your files, and list it among the steps.

**A name may not be what it seems.**
- PATH is literal, so a `\040` that's copied from the table names another place. Write the space itself, in quotes.
- Some invisible characters, such as U+200B, are printed as they are, so two places can look the same.

The C library runs in a process of its own. If that process can't be used, the exit code is 101, and there's no report.

## What's proved and what's only tested
`stet prove` checks the proofs, and `stet test --scripts` runs the tests. The tests of the whole command are in src/scenes/, with a file for each subject.

### Proved
The proofs run from the bytes that were read to the printed report and the exit code, apart from the splitting of a line into fields, which C does. They go by the table, and not by what a real kernel does. They cover the runs that finish, so nothing proves that the program can't panic or run out of memory.

**No line is lost silently.** Every line gives a mount or a warning, unless it's blank or reads as a comment, and a line that starts like `#name /path` always gets a warning. A mount point is only trusted if a type follows it, so one at which the line stops is never blamed.

**The blame is right.** Every covered mount is listed with its culprit, and no other mount is listed as covered. /data is never blamed for /database, and no mount is blamed on one inside it. The mount that PATH is said to reach isn't covered, and no visible mount is closer to PATH.

**The steps work.** `--rescue` follows the rules above on boot order, expected covers, which mount to get back and which steps share a line. If you follow its lines in order, each step names the mount then on top at its place, with nothing still mounted inside it. Afterwards PATH reaches the promised mount, and no step was needless. There are never steps for a PATH that already reaches a mount closer than every hidden one that holds it.

**The report says what was found.** It has every warning, and nothing but what src/report_layout.stet sets out. A run that exits with 0, 1 or 3 for a table has printed that whole report, and the code matches its verdict. If the table can't be read or the report can't be written, the exit code is 2.

### Only tested
Only tests show that the fields from C are the line's own, with escapes such as `\040` decoded. It's checked on every call that they're no longer, in all, than the line. Which other comments get a warning is only tested too, and so are the parsing of the command line, the reading of TABLE from its first byte to its last, and the wording of the warnings and of the note on /.

It's only tested that a mount point or PATH is safe to paste into bash, and that no field can put a control character in the report. The proofs say which bytes are written in octal and which paths get which quotes, but they don't know the digits. So every byte is tried in a real bash, in the C and UTF-8 locales.

The whole output and the exit code are compared with a plain model on generated tables, with and without damaged lines and `--rescue`. The replay and the steps are also tried on a model that walks a tree of mounts as the kernel does. No test unmounts anything on a real kernel.

Speed is tested on tables of 200,000 lines, on mount points 500,000 names deep, and on thousands of different depths. Tests also check that a very long field doesn't swell the report, and that `--rescue` takes about as long as a plain run on 100,000 mounts.
