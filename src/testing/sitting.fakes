import system { FakeDisk }

with Fs, Disk, FileInfo, FileControl = FakeDisk.new()
