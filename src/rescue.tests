import ./saved_table { SavedTable }

// Takes a mount point, a type and options for each line, with semicolons between the lines.
fn mounts_of(lines: Str) -> List<Mount> {
  SavedTable.read(lines.split(';').map(line => "dev {line} 0 0\n").join("")).mounts
}

fn is_first_hidden(lines: Str) -> Bool {
  mounts = mounts_of(lines)
  find_hidden(mounts, replay.find_culprits(mounts))[0]
}

test is_first_hidden {
  "/ rootfs rw; / ext4 rw"                           => false
  "/ rootfs rw; / rootfs rw"                         => false
  "/ ext4 rw; / rootfs rw"                           => true
  "/a rootfs rw; /a ext4 rw"                         => true
  "/a autofs direct; /a nfs rw"                      => false
  "/a autofs rw,offset,fd=5; /a/ nfs rw"             => false
  "/a autofs rw,indirect; /a nfs rw"                 => true
  "/a autofs directory,offset=1,x=direct; /a nfs rw" => true
  "/a fuse direct; /a nfs rw"                        => true
  "/a/b autofs direct; /a nfs rw"                    => true
  "/a/b autofs direct; /a xfs rw; /a/b nfs rw"       => true
  "/a autofs direct; /a autofs rw; /a nfs rw"        => true
}

// Takes plain mounts by their mount points, and gives the target and then the steps.
fn plan_of(points: Str, path: Str) -> Plan {
  mounts = mounts_of(points.words().map(point => "{point} fs rw").join(";"))
  place = Place.parse(path) else panic("the path isn't absolute")
  plan(mounts, find_hidden(mounts, replay.find_culprits(mounts)), place)
}

test plan_of {
  "/ /data", "/data"                               => :nothing_hidden
  "/ /data /data", "/database"                     => :nothing_hidden
  "/ /data/a /data", "/data"                       => :nothing_hidden
  "/ /data /", "/data"                             => :needs_root
  "/ /", "/home"                                   => :needs_root
  "/ / /data /data", "/data"                       => :get_back(2, [3])
  "/data /data /data", "/data"                     => :get_back(1, [2])
  "/data /data /database /data/a", "/data/a"       => :get_back(0, [3, 1])
  "/data /data/a /data /data/b", "/data"           => :get_back(0, [3, 2])
  "/a/b/c /a/x /a/b /a/y /a/b/z /a /a/y", "/a/b/c" => :get_back(0, [6, 5, 4, 2])
  "/a/b/c /a /a/b /a/y", "/a/b/c"                  => :get_back(0, [3, 2, 1])
}
