sysfs /sys sysfs rw,nosuid,nodev,noexec 0 0
proc /proc proc rw,nosuid,nodev,noexec 0 0
/dev/sda1 / ext4 rw,relatime 0 0
systemd-1 /boot autofs rw,fd=29,direct 0 0
/dev/sda2 /boot vfat rw,relatime 0 0
/dev/sdb1 /data/photos ext4 rw,relatime 0 0
/dev/sdd1 /data xfs rw,relatime 0 0
tmpfs /data/cache tmpfs rw,size=1048576k 0 0
