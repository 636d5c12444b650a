// Makes a read reach the drive, or else tells the user that it may not have.
import io
import system
import unix { Metadata }
import ./page_cache { PageCache }
import ./units { ByteCount }

// Call this just before reading a file from `start` up to `end`. `found` is its metadata.
pub fn bypass_cache(file: io.File, found: Metadata, start: ByteCount, end: ByteCount) {
  spec size = end - start
  claim if succeeds and size > 0 {
    PageCache.evict(start: start, size: size) returned :done or CacheWarning.give called
  }

  claim if succeeds { PageCache.evict never returned :write_failed | :read_failed }

  if end <= start { return }
  path = system.raw_name_bytes(file.name)
  match PageCache.evict(path, found.device, found.inode, start, end - start) {
    :done => {}
    :unconfirmed => CacheWarning.give()
    // Linux reports a lost write only once, and a weak sector may be read well the next time.
    :write_failed | :read_failed => fail file.error(:other)
  }
}

port CacheWarning {
  give()
}

type WarnOnce { is_given: Bool = false }

WarnOnce is CacheWarning {
  fn give(edit self) {
    if @is_given { return }
    @is_given = true
    io.print_error(
      "wear: can't get past the cache, so some bytes may be checked in memory, and not on a drive"
    )
  }
}

default CacheWarning = WarnOnce {}
