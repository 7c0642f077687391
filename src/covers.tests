import ./shorthand { mounts_of }

fn is_first_hidden_in_rescue(lines: Str) -> Bool {
  mounts = mounts_of(lines)
  find_hidden(mounts, replay.find_culprits(mounts), is_rescue: true)[0]
}

test is_first_hidden_in_rescue {
  "/ rootfs; / ext4"                              => false
  "/ rootfs; / rootfs"                            => false
  "/ ext4; / rootfs"                              => true
  "/a rootfs; /a ext4"                            => true
  "/a autofs direct; /a nfs"                      => false
  "/a autofs rw,offset,fd=5; /a/ nfs"             => false
  "/a autofs rw,indirect; /a nfs"                 => true
  "/a autofs directory,offset=1,x=direct; /a nfs" => true
  "/a fuse direct; /a nfs"                        => true
  "/a/b autofs direct; /a nfs"                    => true
  "/a/b autofs direct; /a xfs; /a/b nfs"          => true
  "/a autofs direct; /a autofs; /a nfs"           => true
}
