/dev/sda1 / ext4 rw,relatime 0 0
proc /proc proc rw,nosuid,nodev,noexec 0 0
/dev/sdb1 /data/photos ext4 rw,relatime 0 0
/dev/sdc1 /database xfs rw,noatime 0 0
/dev/sdd1 /data xfs rw,relatime 0 0
tmpfs /data/cache tmpfs rw,size=1048576k 0 0
nas:/backups /mnt/backups nfs4 rw,vers=4.2 0 0
/dev/sde1 /mnt/backups ext4 rw,relatime 0 0
