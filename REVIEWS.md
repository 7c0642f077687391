# Reviews

## 2027-01-06, of c18d9e4
**No bug found.** The gaps below are for the owner to decide.

### What I tried
All on the built program, with glibc 2.36. Nothing was unmounted on a real kernel.
- 12,000 random tables, with and without `--rescue`, against a model of a mount tree that I wrote afresh. Culprits, PATH's answer and exit codes agreed. On that model, all 5,157 sets of steps could be followed, with their 323 shared lines, and got the promised mount back.
- A table cut at every byte, and a line cut at every byte and then ended, filled with zeros or run into the next. /data was never blamed for a cut /database. The only damage that passed unwarned is what README.md says can't be noticed.
- Control characters, escapes, bytes that aren't UTF-8, a byte-order mark, CR LF, the same table twice, mountinfo, and the report piped back in.
- A live /proc/mounts, links, slow pipes, a file replaced while it's read, closed streams, and wrong command lines.
- A million mounts on one place (4.6 s), 100,000 in other shapes (0.5 s, or 1.9 s with 4 KB of options each), and lines just under and over 2 GiB. 10,000 separate mount points, each 2,000 names deep, took 4.9 s and 1.5 GB.

### Gaps for the owner to decide
Each follows a rule in NOTES.md or README.md, but could hurt a user. The worst come first. Every table starts with `r / ext4 rw 0 0`, and I leave `rw 0 0` off the other whole lines.

1. **The steps can take away a PATH that works.** Table: `d /data ext4`, `n /data xfs`, `p /data/photos ext4`, `t /data/db tmpfs`. PATH /data/photos reaches its own visible mount. Yet `--rescue` says to unmount that, /data and the tmpfs, whose files may be lost, to get back `d`. Should it say first that PATH already reaches a closer mount?
2. **A disk under a pile of retries isn't the one that's got back.** Table: `d /data ext4`, then `n /data nfs` three times. For PATH /data, `--rescue` gives one step, to get back another copy of the same share, since the latest wins a tie. The operator sees the same files afterwards. With the ticket's 288 retries, there's no way to ask for the count that gets `d` back. Should repeats of the mount on top be passed over?
3. **A cut line whose source starts with `#` is dropped with no warning.** Table: `b /data/photos ext4`, then the cut line `#x /data tmpfs rw`. The verdict is "0 of 2 mounts hidden", with exit code 0. If the line runs into the next, as in `#x /mnt tmpfs rc /data xfs rw 0 0`, that ordinary mount vanishes too. NOTES.md lets such comments be skipped, but its rule 4 says that no entry is dropped silently. It takes an older kernel and a damaged copy.
4. **One odd but whole line stops every rescue on its machine.** Add `/etc/auto.misc /misc autofs rw,indirect,ignore 0 0` to a table, or a line with a bare space in its options, such as `path=C:\Program Files\Docker`. The exit code is then always 3, and there are no steps, even for a PATH that's nowhere near it. A fresh copy doesn't help.
5. **Files in a plain directory that was mounted over get a clean verdict.** Table: `d /data xfs`, where /data/photos was a directory of the root filesystem. `--rescue` exits with 0 and says "No steps: no hidden mount holds this path". The only hint is "and not, beneath it, /". This is a common way for SPEC.md's directory to look empty.
6. **Other filesystems in memory get no warning that their files may be lost.** A step on `hugetlbfs` or `devtmpfs`, or on ext4 from /dev/zram0, has no remark. Only `tmpfs` and `ramfs` do, as the ticket asked.
7. **A cut mount point can be blamed, under an incomplete verdict.** Rule 5 gives `a /data old ext4` as its limit. The same happens if /database is cut to /data and runs into an indented comment: `c /data  # note` is blamed for /data/photos, with the type `#`.
8. **A script that mounts /data and then /data/a on each try still gets a line for each mount.** This is the open question in NOTES.md. I agree with its answer, since shared lines there couldn't be followed.
