// Linux's page cache. Stet has no call for it, so page_cache.c answers this port.

pub type Eviction =
  | done          // The file's bytes were put out of memory, and reading them reaches a drive.
  | unconfirmed   // Some may still come from memory.
  | write_failed  // Some were waiting to be written, and the drive didn't take them.
  | read_failed   // The drive failed the read that was made to see whether it's reached.

pub port PageCache {
  // Covers `size` bytes of a file, from `start` on. It's left alone unless it has this device and
  // inode.
  evict(path: [u8], device: Int, inode: Int, start: Int, size: Int) readonly -> Eviction
    require not path.has(0), start >= 0, size > 0
}
