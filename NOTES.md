# Notes

## Open questions about the spec
- **Who is the culprit when several later mounts cover one?** The first of them, since the mount went out of sight then. If the culprit was buried in turn, the report says so.
- **Does a later mount on `/` hide everything before it?** Yes, since line order is taken as mount order. But real tables often list `/proc`, `/sys` and `/dev` before `/`, because they were moved there at boot. The report adds a note whenever it blames `/` for a mount below it.
- **Is a line without its two closing numbers cut short?** It may be, so it gets a warning. fstab may leave them out, but a machine's mount table never does.
- **Can a line of three or four words be trusted for its mount point?** It's replayed, with a warning, as a line that was cut after its type began. The kernel writes a space as `\040`, but in a table that was rewritten with bare spaces, `a /data old ext4` could be a cut line for "/data old". Then /data could be blamed, though the verdict would say that it's incomplete. Leaving such lines out would lose every mount whose line was cut in its options.
- **Is `#x /data tmpfs rw 0 0` a comment or a mount?** glibc skips it, but older kernels write just that for a source that starts with `#`. So a comment of six words, with an absolute path second and two numbers last, is left out with a warning. An entry that was commented out by hand gets that warning too, unless a space follows the `#`.
- **Should a mount with an empty source be replayed?** Its line starts with a space, so glibc takes its type for its mount point. It's left out, with a warning that it has no absolute mount point. Replaying it would mean overruling glibc's fields.
- **Should `\043` in a source be shown as `#`?** Newer kernels write it so, and glibc 2.36 doesn't decode it, so the report has `\134043`. No verdict depends on it.

## Rules that must always hold
1. A mount is called hidden exactly when a later line mounts something at the same place or higher up, and the first such line is named as the culprit.
2. A mount on /data is never blamed for hiding /database, and mounting inside a filesystem never hides that filesystem.
3. The filesystem that I'm told a path reaches is never a hidden one, and no visible mount is closer to the path.
4. If a line may have been cut short or lacks a mount point, I'm told that the verdict is incomplete. No entry is dropped silently.
5. A mount point that may have been cut short is never blamed for anything, even if its line runs into the next.
6. Every report says that it takes line order as mount order.

## Other rules
- A line that stops after its type has begun is replayed, with a warning, since its mount point is whole.
- A line is left out, with a warning, if it stops at its mount point, if that doesn't start with `/`, if its type does, if it holds a zero byte, or if anything but up to two numbers follows its options.
- A line that glibc won't return is left out, with a warning. That's an autofs mount with the option `ignore`, or a line of about 2 GiB or more. A shorter line is never cut to fit a buffer.
- A table whose last line has no line ending, or that has no mounts, gives an incomplete verdict.
- Blank lines and other `#` comments are skipped, but count in line numbers. Lines may end in CR LF.
- Paths are compared byte for byte, after `.`, `..` and extra slashes are resolved by spelling. Symbolic links and mount propagation aren't known.
- PATH is taken literally, so a space in it is a space and not `\040`. A relative PATH is refused.
- Warnings are part of the report, on standard output.
- A culprit whose source and type come to more than 256 bytes is named by its mount point and line alone, so that the report stays in proportion to the table.
- The report puts a field that has a space in quotes. It writes control characters, backslashes, quotes and bytes that aren't UTF-8 in octal, as in `\012`.
