# Reviews

## 2027-01-06, of c18d9e4
**No bug found.** The gaps below are for the owner to decide.

### What I tried
All on the built program, with glibc 2.36. Nothing was unmounted on a real kernel.
- 12,000 random tables, with and without `--rescue`, against a model of a mount tree that I wrote afresh. Culprits, PATH's answer and exit codes agreed. On that model, all 5,157 sets of steps could be followed, with their 323 shared lines, and got the promised mount back.
- A table cut at every byte, and a line cut at every byte and then ended, filled with zeros or run into the next. /data was never blamed for a cut /database. The only damage that passed unwarned is what README.md says can't be noticed.
- Control characters, escapes, bytes that aren't UTF-8, a byte-order mark, CR LF, the same table twice, mountinfo, and the report piped back in.
- A live /proc/mounts, links, slow pipes, a file replaced while it's read, closed streams, and wrong command lines.
- A million mounts on one place (4.6 s), 100,000 in other shapes (0.5 s, or 1.9 s with 4 KB of options each), and lines just under and over 2 GiB. 10,000 separate mount points, each 2,000 names deep, took 4.9 s and 1.5 GB.

### Gaps for the owner to decide
Each follows a rule in NOTES.md or README.md, but could hurt a user. The worst come first. Every table starts with `r / ext4 rw 0 0`, and I leave `rw 0 0` off the other whole lines.

1. **The steps can take away a PATH that works.** Table: `d /data ext4`, `n /data xfs`, `p /data/photos ext4`, `t /data/db tmpfs`. PATH /data/photos reaches its own visible mount. Yet `--rescue` says to unmount that, /data and the tmpfs, whose files may be lost, to get back `d`. Should it say first that PATH already reaches a closer mount?
2. **A disk under a pile of retries isn't the one that's got back.** Table: `d /data ext4`, then `n /data nfs` three times. For PATH /data, `--rescue` gives one step, to get back another copy of the same share, since the latest wins a tie. The operator sees the same files afterwards. With the ticket's 288 retries, there's no way to ask for the count that gets `d` back. Should repeats of the mount on top be passed over?
3. **A cut line whose source starts with `#` is dropped with no warning.** Table: `b /data/photos ext4`, then the cut line `#x /data tmpfs rw`. The verdict is "0 of 2 mounts hidden", with exit code 0. If the line runs into the next, as in `#x /mnt tmpfs rc /data xfs rw 0 0`, that ordinary mount vanishes too. NOTES.md lets such comments be skipped, but its rule 4 says that no entry is dropped silently. It takes an older kernel and a damaged copy.
4. **One odd but whole line stops every rescue on its machine.** Add `/etc/auto.misc /misc autofs rw,indirect,ignore 0 0` to a table, or a line with a bare space in its options, such as `path=C:\Program Files\Docker`. The exit code is then always 3, and there are no steps, even for a PATH that's nowhere near it. A fresh copy doesn't help.
5. **Files in a plain directory that was mounted over get a clean verdict.** Table: `d /data xfs`, where /data/photos was a directory of the root filesystem. `--rescue` exits with 0 and says "No steps: no hidden mount holds this path". The only hint is "and not, beneath it, /". This is a common way for SPEC.md's directory to look empty.
6. **Other filesystems in memory get no warning that their files may be lost.** A step on `hugetlbfs` or `devtmpfs`, or on ext4 from /dev/zram0, has no remark. Only `tmpfs` and `ramfs` do, as the ticket asked.
7. **A cut mount point can be blamed, under an incomplete verdict.** Rule 5 gives `a /data old ext4` as its limit. The same happens if /database is cut to /data and runs into an indented comment: `c /data  # note` is blamed for /data/photos, with the type `#`.
8. **A script that mounts /data and then /data/a on each try still gets a line for each mount.** This is the open question in NOTES.md. I agree with its answer, since shared lines there couldn't be followed.

## 2027-01-06, of 68706aa
**No bug found.** The code is the same as in the review above, so I looked where that didn't. The gaps below are for the owner to decide.

### What I tried
All on the built program. Nothing was mounted or unmounted on a real kernel.
- All 55,986 sequences of one to six mounts of six kinds, against a build from before the ticket (162c3fc), with its steps gathered by a model of my own. Every `--rescue` report and exit code agreed, and 19,794 had a shared line. Both builds take 0.55 s on 100,000 retries. The 14 given cases pass.
- Every Unicode code point that a name can hold, and 299,592 names made of backslashes, digits, spaces and quotes. Each mount point could be read back exactly from the report, and no control character got through.
- A table wrapped at every width, or with its start cut off at every byte. UTF-16, gzip, other line endings, a pasted shell session, fstab, and lines as `mount` and `findmnt` write them.
- Odd names for TABLE, `--`, a socket, non-blocking pipes, and a terminal that hangs up. Starting through a link, with no environment, in a deleted folder and under resource limits.
- Signals, a 12 s pause and killing the C process in mid-run. No unfinished run exited with a verdict's code.
- 100,000 mounts on one to four busy cores (3.7 s at worst), and 16 such runs at once (13 s in all).

### Gaps for the owner to decide
The worst come first, numbered on from those above. Tables are written as above, and start with `r / ext4` except in gaps 13 and 16.

9. **A wrong mount on an automount's trigger gets a clean verdict.** Table: `systemd-1 /data autofs rw,direct 0 0`, `t /data tmpfs`. `--rescue` calls the cover expected and exits with 0, though an empty tmpfs may stand where the share should be. Should a `tmpfs` or `ramfs` there count as hiding it?
10. **A step isn't safe to paste into a shell.** Table: `p /home/photos ext4`, `n /home xfs`, `u /home/u/$(echo\040hi) fuse`, `u /home/u/a;id fuse`. For PATH /home/photos, the steps name `/home/u/a;id` and `"/home/u/$(echo hi)"`. Pasted after `umount`, each would run a command chosen by whoever named the mount point. The quotes look like a shell's, and README.md gives no caution.
11. **A PATH copied from the table or the report can get the answer for another place.** Table: `p /mnt/my\040disk ext4`, `n /mnt/my\040disk xfs`. PATH `'/mnt/my\040disk'` "reaches /", and "no hidden mount holds this path". So it is with the report's own `/caf\351`. NOTES.md says that PATH is literal, but README.md and `--help` don't.
12. **Gap 3 needs no damage.** Table: `p /data/photos ext4`, and the whole line `#x /data 9p rw,path=C:\Program Files 0 0`. That mount is dropped with no warning, and the exit code is 0. README.md names only damaged lines, and rule 4 says that no entry is dropped silently. It takes an older kernel, such a source and a bare space in the options.
13. **A table with no mount on / is called complete.** The whole table is `n /data xfs`, `t /tmp tmpfs`, as when only the end was copied from a terminal. It gets "0 of 2 mounts hidden", with exit code 0. README.md says that such a cut can't be noticed, but the missing root is a sign of it, outside a chroot. Should it get a note?
14. **A PATH just above the buried mount gets no steps.** Table: `p /data/photos ext4`, `n /data xfs`. /data is the directory that looks empty, but for that PATH `--rescue` says "no hidden mount holds this path". It lists /data/photos as hidden, with no hint to ask for that.
15. **Gap 7 has a third form.** If `c /database xfs rw 0 0` loses its middle and becomes `c /data 0 0`, it's blamed for an earlier /data/photos, with the type `0`. The verdict is incomplete.
16. **A machine that runs from its rootfs gets a clean verdict after a stray mount on /.** The whole table is `rootfs / rootfs`, `d /data ext4`, `t / tmpfs`. `--rescue` takes the tmpfs for the root that it booted to, and exits with 0.
17. **If the C process can't be used, the exit code is 101,** which README.md doesn't list. Under bash's `ulimit -f 512`, samples/retrying.mounts ends that way, while `ulimit -f 1024` is enough. At 0, the panic blames "too many open files". Killing the C process gives 101 too. I don't count it as a bug, since no table causes it. `stet doc FOREIGN.sandbox` also says that the C process won't start where the kernel can't limit files, as under gVisor. I didn't try that, and README.md doesn't mention it.
18. **An invisible character is printed as it is.** A mount on /data followed by U+200B reads as /data in the report and its steps, though it's rightly treated as another place.
