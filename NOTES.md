# Notes

## Open questions about the spec
None.

## Rules that must always hold
1. A mount is listed exactly when a later one is at the same place or higher up, and the first of those is named as the culprit. So /data is never blamed for /database, and mounting inside a filesystem never hides it. Later means on a later line, or with `--rescue`, later in boot order.
2. A listed mount is called hidden, unless `--rescue` expects its cover. Only two kinds are ever expected: a `rootfs` on /, and an `autofs` with `direct` or `offset` as a whole option, whose culprit is at the same place and isn't `autofs`.
3. The filesystem that I'm told a path reaches is never a covered one, and no visible mount is closer to the path.
4. If a line may have been cut short or lacks a mount point, I'm told that the verdict is incomplete. No entry is dropped silently, and a mount point that may have been cut short is never blamed, even if its line runs into the next. The only exceptions are the kinds of damage that README.md says can't be noticed.
5. Every report says that it takes line order as mount order.
6. If I follow the steps of `--rescue` in order, taking those of a shared line in a row, each names the mount then on top at its place, with nothing still mounted inside it. Afterwards PATH reaches the mount that I was promised. No step is needless.
7. Each step belongs to exactly one line of the report, and shares it only with steps of the same place, source and type. A line's count is the number of its steps, and never includes another mount.
8. I get no steps when PATH already reaches a mount closer than every hidden one that holds it.
9. A mount point that I paste from the report into bash is one word, names exactly that place, and runs nothing.

## Other rules
Reading the table:
- Blank lines and `#` comments are skipped, but count in line numbers. Lines may end in CR LF. A last line with no line ending gets a warning.
- A line that stops after its type has begun, and before its two closing numbers, is replayed with a warning. So `a /data 9p` is replayed. The kernel writes a space as `\040`, so its mount point is taken as whole.
- A line is left out, with a warning, if it stops at its mount point, if that doesn't start with `/`, if its type is all digits or starts with `/` or `#`, or if anything but up to two numbers follows its options. A line with an empty source is left out as having no absolute mount point, since glibc takes its type for its mount point.
- A line is also left out, with a warning, if glibc won't return it, as with an `autofs` marked `ignore` or a line of about 2 GiB or more. A shorter line is never cut to fit a buffer.
- A line that holds a zero byte is left out with a warning about that, even if it reads as a comment.
- A line whose first word is `#` with more joined to it, and whose second starts with `/`, is left out with a warning that it may be a mount, since older kernels write that for a source that starts with `#`. That includes an entry that was commented out by hand. If the first word is `#` alone, the line also has to have six words and end in two numbers, as `# /data tmpfs rw 0 0` does.
- Escapes are decoded only where glibc does so. With glibc 2.36, `\043` in a source isn't, and the report has `\134043`.

Comparing:
- Paths are compared byte for byte, after `.`, `..` and extra slashes are resolved by spelling. A relative PATH is refused.
- Sources, types and options are compared byte for byte, once glibc has decoded them. A whole option is all that stands between two commas, so `indirect` and `direct=1` aren't `direct`.

The report:
- Warnings are part of the report, on standard output.
- If a culprit was covered in turn, the report says "itself hidden by", even where that cover is expected.
- Without `--rescue`, the report adds a note whenever it blames / for a mount below it, since that may have been moved there at boot. With `--rescue` it has no such note, but a line that names the root if any mount was moved.
- A culprit whose source and type come to more than 256 bytes is named by its mount point and line alone, so that the report stays in proportion to the table.
- Control characters, backslashes, double quotes and bytes that aren't UTF-8 are written in octal, as in `\012`.
- A mount point or PATH is written as `$'…'` if it has a byte in octal, or any ASCII character but letters, digits, spaces and `/._-+,:=@%`. Inside, `'` is `\047`. Any other path, and any source or type, is in double quotes if it has a space, and otherwise bare.
- Counts have commas from 1,000, and line numbers have none.

With `--rescue`:
- The whole report follows boot order, except that warnings stay in the table's order. An expected mount counts in the verdict's total of mounts.
- The steps are every later mount at or above the place of the one to get back, and every mount made after one of those, at or inside that one's place. They go latest first, except that a repeat moves up to the line that it shares.
- Where a different step keeps repeats apart, those on each side of it still share a line.
- If several reasons for giving no steps apply, the report gives the first in README.md's order.
- If / would have to be unmounted to get back the mount under the copies, there are no steps, not even to another copy.
