// The C side of sparse.stet.
// cc: -D_GNU_SOURCE
#include "stet.h"
#include <errno.h>
#include <fcntl.h>
#include <string.h>
#include <sys/stat.h>
#include <unistd.h>

// Returns why it failed, or NULL.
static const char *punch_open_file(int fd, Target target, int64_t start, int64_t end) {
  struct stat found;
  if (fstat(fd, &found) != 0) return strerror(errno);
  if ((int64_t)found.st_dev != target.device || (int64_t)found.st_ino != target.inode) {
    return "another file has taken its name";
  }

  while (fallocate(fd, FALLOC_FL_PUNCH_HOLE | FALLOC_FL_KEEP_SIZE, start, end - start) != 0) {
    if (errno != EINTR) return strerror(errno);
  }

  return NULL;
}

static StetOutcome sparse_punch(Target target, int64_t start, int64_t end, StetOutcome ok(void)) {
  char *path = stet_allocate(target.path.size + 1);
  memcpy(path, target.path.data, target.path.size);
  int fd = open(path, O_WRONLY | O_CLOEXEC | O_NOFOLLOW | O_NONBLOCK);
  if (fd < 0) return stet_fail("%s", strerror(errno));

  const char *problem = punch_open_file(fd, target, start, end);
  close(fd);
  return problem ? stet_fail("%s", problem) : ok();
}
