// The C side of page_cache.stet. Linux takes a request to drop pages as advice, and reports success
// even if it keeps them, so this looks at what really happened.
// cc: -D_GNU_SOURCE
#include "stet.h"
#include <errno.h>
#include <fcntl.h>
#include <stdbool.h>
#include <sys/mman.h>
#include <sys/resource.h>
#include <sys/stat.h>
#include <sys/vfs.h>
#include <unistd.h>

// True as well if Linux won't say, as for a file that this user neither owns nor may write.
static bool has_pages_in_memory(int file, int64_t start, int64_t end) {
  unsigned char pages[4096];
  int64_t page = sysconf(_SC_PAGESIZE), window = page * sizeof pages;
  for (int64_t at = start - start % page; at < end; at += window) {
    int64_t length = end - at < window ? end - at : window;
    void *view = mmap(NULL, length, PROT_READ, MAP_SHARED, file, at);
    if (view == MAP_FAILED) return true;
    int failed = mincore(view, length, pages);
    munmap(view, length);
    if (failed) return true;
    for (int64_t i = 0; i * page < length; i++) {
      if (pages[i] & 1) return true;
    }
  }
  return false;
}

// This asks for the whole file, since Linux keeps a run of pages that's only partly in the range.
// That costs nothing for the pages that aren't in memory.
static bool drop_pages(int file, int64_t start, int64_t end) {
  return posix_fadvise(file, 0, 0, POSIX_FADV_DONTNEED) == 0
    && !has_pages_in_memory(file, start, end);
}

static long blocks_read(void) {
  struct rusage usage;
  return getrusage(RUSAGE_THREAD, &usage) == 0 ? usage.ru_inblock : 0;
}

// For a call that has failed, and may have had to read the file system's own records.
static Eviction after_failed_lookup(void) {
  return errno == EIO ? Eviction_read_failed : Eviction_unconfirmed;
}

// The bytes may be in some other cache, as on FUSE, or where a small file is kept in its inode. So
// this reads one, and sees whether a drive was asked. The caller then gets that page from memory,
// so this is its only read from the drive, and an error here mustn't be lost.
static Eviction probe_drive(int file, int64_t start, int64_t end) {
  // ZFS has a cache of its own, and counts a read from that as one from the drive.
  const long zfs = 0x2fc12fc1;
  struct statfs system;
  if (fstatfs(file, &system) != 0 || system.f_type == zfs) return Eviction_unconfirmed;

  off_t data = lseek(file, start, SEEK_DATA);
  if (data < 0 && errno != ENXIO) return after_failed_lookup();
  if (data < 0 || data >= end) return Eviction_done;  // It's all holes, which no drive stores.
  char byte;
  long before = blocks_read();
  if (TEMP_FAILURE_RETRY(pread(file, &byte, 1, data)) < 0) return Eviction_read_failed;
  return blocks_read() > before ? Eviction_done : Eviction_unconfirmed;
}

// Left to itself, Linux would read megabytes past the end. Those that were still on their way
// couldn't be dropped next time. So this fetches just the range, and leaves it nothing to guess.
static void fetch_exactly(int file, int64_t start, int64_t end) {
  const int64_t step = 128 << 10;  // A larger request may be cut short.
  for (int64_t at = start; at < end; at += step) {
    posix_fadvise(file, at, end - at < step ? end - at : step, POSIX_FADV_WILLNEED);
  }
}

static Eviction evict(int file, int64_t start, int64_t end, bool has_more) {
  if (!drop_pages(file, start, end)) {
    // A page that's waiting to be written can't be dropped until it has been.
    if (fdatasync(file) != 0) {
      return errno == EIO || errno == ENOSPC ? Eviction_write_failed : Eviction_unconfirmed;
    }
    if (!drop_pages(file, start, end)) return Eviction_unconfirmed;
  }
  if (has_more) posix_fadvise(file, 0, 0, POSIX_FADV_RANDOM);
  Eviction result = probe_drive(file, start, end);
  if (result == Eviction_done && has_more) fetch_exactly(file, start, end);
  return result;
}

static Eviction page_cache_evict(
  Bytes path, int64_t device, int64_t inode, int64_t start, int64_t size
) {
  const char *name = stet_text((const char *)path.data, path.size).data;
  int file = open(name, O_RDONLY | O_NOFOLLOW | O_NONBLOCK | O_CLOEXEC);
  if (file < 0) return after_failed_lookup();

  struct stat found;
  bool is_same = fstat(file, &found) == 0 && (int64_t)found.st_dev == device
    && (int64_t)found.st_ino == inode;
  int64_t end = start + size;
  Eviction result = is_same ? evict(file, start, end, end < found.st_size) : Eviction_unconfirmed;
  close(file);
  return result;
}
