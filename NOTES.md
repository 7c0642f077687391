# Notes

## Open questions about the spec
None.

## Rules that must always hold
1. Without `--rescue`, a mount is called hidden exactly when a later line mounts something at the same place or higher up, and the first such line is named as the culprit.
2. A mount on /data is never blamed for hiding /database, and mounting inside a filesystem never hides that filesystem.
3. The filesystem that I'm told a path reaches is never a hidden one, and no visible mount is closer to the path.
4. If a line may have been cut short or lacks a mount point, I'm told that the verdict is incomplete. No entry is dropped silently. The limit is that a line whose source starts with `#` can pass for a comment, if it's cut before its mount point or its source is `#` alone.
5. A mount point that may have been cut short is never blamed for anything, even if its line runs into the next. The limit is that a damaged line that still seems to have a type, such as `a /data old ext4`, can be blamed. The verdict is then incomplete, unless what's left looks like a whole line.
6. Every report says that it takes line order as mount order.
7. If I follow the steps of `--rescue` in order, taking those of a shared line in a row, each names the mount then on top at its place, with nothing still mounted inside it. Afterwards PATH reaches the mount that I was promised. No step is needless.
8. With `--rescue`, every mount that a later one covers in boot order is listed, as hidden or as expected, and the first such one is named as the culprit. Only two kinds are ever expected: a `rootfs` on /, and an `autofs` with `direct` or `offset` as a whole option, whose culprit is at the same place and isn't `autofs`.
9. Without `--rescue`, no report or exit code has anything of boot order, expected covers or steps.
10. Each step belongs to exactly one line, and a line's count is the number that belong to it. A mount that isn't a step is never counted.
11. Steps that differ in place, source or type never share a line.
12. A mount point that I paste from the report into bash is one word, names exactly that place, and runs nothing.
13. I get no steps when PATH already reaches a mount closer than every hidden one that holds it.

## Other rules
- When several later mounts cover one, the first is the culprit, since the mount went out of sight then. If the culprit was covered in turn, the report says "itself hidden by", even where that cover is expected.
- A later mount on `/` hides everything before it. Without `--rescue`, the report adds a note whenever it blames `/` for a mount below it, since that may have been moved there at boot. With `--rescue`, it never does.
- A line without its two closing numbers may have been cut short, so it gets a warning.
- A line whose first word is `#` with more joined to it, and whose second starts with `/`, is left out with a warning that it may be a mount, since older kernels write that for a source that starts with `#`. So is an entry that was commented out by hand, unless a space follows the `#`. If the first word is `#` alone, the line also has to have six words and end in two numbers, as `# /data tmpfs rw 0 0` does. A line with a zero byte gets the warning for that instead.
- A mount with an empty source is left out, with a warning that it has no absolute mount point, since glibc takes its type for its mount point.
- `\043` in a source isn't decoded unless glibc does so. With glibc 2.36 the report has `\134043`.
- A line that stops after its type has begun, even one of three or four words, is replayed with a warning, unless the next rule leaves it out. So `a /data 9p` is replayed, and `a /data 9` isn't. The kernel writes a space as `\040`, so its mount point is taken as whole.
- A line is left out, with a warning, if it stops at its mount point, if that doesn't start with `/`, if its type is all digits or starts with `/` or `#`, if it holds a zero byte, or if anything but up to two numbers follows its options.
- A line that glibc won't return is left out, with a warning. That's an autofs mount with the option `ignore`, or a line of about 2 GiB or more. A shorter line is never cut to fit a buffer.
- A table whose last line has no line ending, or that has no mounts, gives an incomplete verdict.
- Blank lines and other `#` comments are skipped, but count in line numbers. Lines may end in CR LF.
- Paths are compared byte for byte, after `.`, `..` and extra slashes are resolved by spelling. Symbolic links and mount propagation aren't known.
- PATH is taken literally, so a space in it is a space and not `\040`. A relative PATH is refused.
- Warnings are part of the report, on standard output.
- A culprit whose source and type come to more than 256 bytes is named by its mount point and line alone, so that the report stays in proportion to the table.
- The report writes control characters, backslashes, double quotes and bytes that aren't UTF-8 in octal, as in `\012`.
- A mount point or PATH is written as `$'…'` if it has a byte in octal, or any ASCII character but letters, digits, spaces and `/._-+,:=@%`. Inside, `'` is `\047`. Any other path, and any source or type, is in double quotes if it has a space, and otherwise bare.

With `--rescue`:
- The root is the first replayed mount on / whose type isn't `rootfs`. Mounts listed before it, except those on /, count as made just after it, in their own order. Without a root, line order stands. The whole report follows this boot order, but line numbers and warnings stay the table's.
- If any mount was moved, a line under the opening sentence says so, and names the root's line.
- An expected mount counts among the verdict's mounts, but isn't hidden for the verdict, the exit code or choosing what to get back.
- A whole option is all that stands between two commas, so `indirect` and `direct=1` aren't `direct`. Types and options are compared byte for byte.
- The mount to get back is the hidden one at or above PATH that's closest to it. On a tie, it's the latest that isn't a copy of the mount that PATH reaches, or the latest if they all are. A copy has the same place, source and type, and a `tmpfs` or `ramfs` is never one.
- If / would have to be unmounted to get back the mount under the copies, there are no steps, not even to another copy.
- The steps are every later mount at or above its place, and every mount made after one of those, at or inside that one's place. They go latest first, except that a repeat moves up to the line that it shares.
- Steps are repeats if they have the same place, source and type, whatever their options. Sources and types are compared byte for byte, once glibc has decoded them.
- Two repeats share a line unless a different step was mounted between them, at their place, above it or inside it. That step has to be unmounted between them, by rule 7. The repeats on each side of it still share a line.
- A line writes its first step in full. A shared one adds the count, with commas from 1,000, and the table's line for its last step. A `tmpfs` or `ramfs` gets the remark that its files may be lost, once, at the end.
- There are no steps if the verdict is incomplete, if no hidden mount holds PATH, if / would have to be unmounted, or if PATH reaches a mount whose place is deeper than that of the one to get back. The report gives the first of those reasons that applies. For the last, it names the hidden mount's place, to give as PATH.
