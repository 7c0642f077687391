import ./saved_table { SavedTable }

// Takes a mount point, a type and options for each line, with semicolons between the lines.
fn mounts_of(lines: Str) -> List<Mount> {
  SavedTable.read(lines.split(';').map(line => "dev {line} 0 0\n").join("")).mounts
}

fn is_first_hidden(lines: Str) -> Bool {
  mounts = mounts_of(lines)
  find_hidden(mounts, replay.find_culprits(mounts))[0]
}

test is_first_hidden {
  "/ rootfs rw; / ext4 rw"                           => false
  "/ rootfs rw; / rootfs rw"                         => false
  "/ ext4 rw; / rootfs rw"                           => true
  "/a rootfs rw; /a ext4 rw"                         => true
  "/a autofs direct; /a nfs rw"                      => false
  "/a autofs rw,offset,fd=5; /a/ nfs rw"             => false
  "/a autofs rw,indirect; /a nfs rw"                 => true
  "/a autofs directory,offset=1,x=direct; /a nfs rw" => true
  "/a fuse direct; /a nfs rw"                        => true
  "/a/b autofs direct; /a nfs rw"                    => true
  "/a/b autofs direct; /a xfs rw; /a/b nfs rw"       => true
  "/a autofs direct; /a autofs rw; /a nfs rw"        => true
}
