/dev/sda1 / ext4 rw,relatime 0 0
/dev/sdb1 /data/photos ext4 rw,relatime 0 0
/dev/sdd1
tmpfs /run tmpfs rw,nosu
/dev/sdc1 /data