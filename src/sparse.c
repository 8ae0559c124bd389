// The C side of sparse.stet.
// cc: -D_GNU_SOURCE
#include "stet.h"
#include <errno.h>
#include <fcntl.h>
#include <string.h>
#include <sys/stat.h>
#include <unistd.h>

// Returns why it failed, or NULL if `fd` is now open.
static const char *open_target(Target target, int mode, int *fd) {
  char *path = stet_allocate(target.path.size + 1);
  memcpy(path, target.path.data, target.path.size);
  *fd = open(path, mode | O_CLOEXEC | O_NOFOLLOW | O_NONBLOCK);
  if (*fd < 0) return strerror(errno);

  const char *problem = NULL;
  struct stat found;
  if (fstat(*fd, &found) != 0) {
    problem = strerror(errno);
  } else if ((int64_t)found.st_dev != target.device || (int64_t)found.st_ino != target.inode) {
    problem = "another file has taken its name";
  }

  if (problem) close(*fd);
  return problem;
}

static StetOutcome sparse_punch(Target target, int64_t start, int64_t end, StetOutcome ok(void)) {
  int fd;
  const char *problem = open_target(target, O_WRONLY, &fd);
  if (problem) return stet_fail("%s", problem);

  while (!problem && fallocate(fd, FALLOC_FL_PUNCH_HOLE | FALLOC_FL_KEEP_SIZE, start, end - start)) {
    if (errno != EINTR) problem = strerror(errno);
  }

  close(fd);
  return problem ? stet_fail("%s", problem) : ok();
}

static StetOutcome sparse_next_hole(Target target, int64_t start, StetOutcome ok(int64_t result)) {
  int fd;
  const char *problem = open_target(target, O_RDONLY, &fd);
  if (problem) return stet_fail("%s", problem);

  off_t found = lseek(fd, start, SEEK_HOLE);
  if (found < 0) problem = strerror(errno);

  close(fd);
  return problem ? stet_fail("%s", problem) : ok(found);
}
