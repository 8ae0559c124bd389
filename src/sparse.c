// The C side of sparse.stet.
// cc: -D_GNU_SOURCE
#include "stet.h"
#include <errno.h>
#include <fcntl.h>
#include <linux/fiemap.h>
#include <linux/fs.h>
#include <string.h>
#include <sys/ioctl.h>
#include <sys/param.h>
#include <sys/stat.h>
#include <unistd.h>

// Returns why it failed, or NULL if `fd` is now open.
static const char *open_target(Target target, int mode, int *fd) {
  char *path = stet_allocate(target.path.size + 1);
  memcpy(path, target.path.data, target.path.size);
  *fd = open(path, mode | O_CLOEXEC | O_NOFOLLOW | O_NONBLOCK);
  if (*fd < 0) return strerror(errno);

  const char *problem = NULL;
  struct stat found;
  if (fstat(*fd, &found) != 0) {
    problem = strerror(errno);
  } else if ((int64_t)found.st_dev != target.device || (int64_t)found.st_ino != target.inode) {
    problem = "another file has taken its name";
  }

  if (problem) close(*fd);
  return problem;
}

static StetOutcome sparse_punch(Target target, int64_t start, int64_t end, StetOutcome ok(void)) {
  int fd;
  const char *problem = open_target(target, O_WRONLY, &fd);
  if (problem) return stet_fail("%s", problem);

  while (!problem && fallocate(fd, FALLOC_FL_PUNCH_HOLE | FALLOC_FL_KEEP_SIZE, start, end - start)) {
    if (errno != EINTR) problem = strerror(errno);
  }

  close(fd);
  return problem ? stet_fail("%s", problem) : ok();
}

// Where the next hole begins, or else the file's size, and whether any space is only reserved.
typedef struct { int64_t hole; bool has_reserved; } Gaps;

// Returns 0, or an errno.
static int find_gaps(int fd, int64_t start, Gaps *found) {
  off_t size = lseek(fd, 0, SEEK_END);
  if (size < 0) return errno;

  enum { batch = 128 };
  struct fiemap *map = stet_allocate(sizeof *map + batch * sizeof map->fm_extents[0]);
  *found = (Gaps){size, false};
  for (int64_t at = start; at < size;) {
    // Reserved space that has been written still counts as unwritten until it's synced.
    *map = (struct fiemap){
      .fm_start = at, .fm_length = size - at, .fm_flags = FIEMAP_FLAG_SYNC, .fm_extent_count = batch,
    };

    if (ioctl(fd, FS_IOC_FIEMAP, map) != 0) {
      if (errno == EINTR) continue;
      return errno;
    }

    if (map->fm_mapped_extents == 0) {
      found->hole = MIN(found->hole, at);
      break;
    }

    for (unsigned index = 0; index < map->fm_mapped_extents; index++) {
      const struct fiemap_extent *extent = &map->fm_extents[index];
      if ((int64_t)extent->fe_logical > at) found->hole = MIN(found->hole, at);
      if (extent->fe_flags & FIEMAP_EXTENT_UNWRITTEN) found->has_reserved = true;
      at = extent->fe_logical + extent->fe_length;
    }
  }

  return 0;
}

static bool is_unsupported(int error) {
  return error == EOPNOTSUPP || error == ENOTTY || error == ENOSYS || error == EINVAL;
}

// For a disk that doesn't list its extents. SEEK_HOLE takes reserved space for a hole unless it's
// cached, so this drops the cache, to get the same answer every time.
static int seek_hole(int fd, int64_t start, int64_t *found) {
  if (fdatasync(fd) != 0) return errno;

  int error = posix_fadvise(fd, 0, 0, POSIX_FADV_DONTNEED);
  if (error) return error;

  *found = lseek(fd, start, SEEK_HOLE);
  return *found < 0 ? errno : 0;
}

static StetOutcome sparse_next_hole(Target target, int64_t start, StetOutcome ok(int64_t result)) {
  int fd;
  const char *problem = open_target(target, O_RDONLY, &fd);
  if (problem) return stet_fail("%s", problem);

  Gaps found;
  int error = find_gaps(fd, start, &found);
  if (is_unsupported(error)) error = seek_hole(fd, start, &found.hole);

  close(fd);
  return error ? stet_fail("%s", strerror(error)) : ok(found.hole);
}

static StetOutcome sparse_has_reserved(Target target, int64_t start, StetOutcome ok(bool result)) {
  int fd;
  const char *problem = open_target(target, O_RDONLY, &fd);
  if (problem) return stet_fail("%s", problem);

  Gaps found;
  int error = find_gaps(fd, start, &found);

  close(fd);
  if (is_unsupported(error)) return ok(false);
  return error ? stet_fail("%s", strerror(error)) : ok(found.has_reserved);
}
