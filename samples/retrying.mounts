/dev/sda1 / ext4 rw 0 0
/dev/sdb1 /data/photos ext4 rw 0 0
nas:/data /data nfs4 rw 0 0
nas:/data /data nfs4 rw 0 0
nas:/data /data nfs4 rw 0 0
tmpfs /data/cache tmpfs rw 0 0
tmpfs /data/cache tmpfs rw 0 0
