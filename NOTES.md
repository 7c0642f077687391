# Notes

## Open questions about the spec
- **Who is the culprit when several later mounts cover one?** The first of them, since the mount went out of sight then. If the culprit was buried in turn, the report says so.
- **Does a later mount on `/` hide everything before it?** Yes, since line order is taken as mount order. But real tables often list `/proc`, `/sys` and `/dev` before `/`, because they were moved there at boot. The report adds a note whenever it blames `/` for a mount below it.
- **Is a line without its two closing numbers cut short?** It may be, so it gets a warning. fstab may leave them out, but a machine's mount table never does.

## Rules that must always hold
1. A mount is called hidden exactly when a later line mounts something at the same place or higher up, and the first such line is named as the culprit.
2. A mount on /data is never blamed for hiding /database, and mounting inside a filesystem never hides that filesystem.
3. The filesystem that I'm told a path reaches is never a hidden one, and no visible mount is closer to the path.
4. If a line may have been cut short or lacks a mount point, I'm told that the verdict is incomplete. No entry is dropped silently.
5. A mount point that may have been cut short is never blamed for anything.
6. Every report says that it takes line order as mount order.
