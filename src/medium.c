// The C side of medium.stet.
#include "stet.h"
#include <errno.h>
#include <linux/magic.h>
#include <string.h>
#include <sys/vfs.h>

static StetOutcome medium_is_memory(Bytes path, StetOutcome ok(bool result)) {
  char *name = stet_allocate(path.size + 1);
  memcpy(name, path.data, path.size);
  name[path.size] = 0;

  struct statfs found;
  if (statfs(name, &found) != 0) return stet_fail("%s", strerror(errno));

  return ok(found.f_type == TMPFS_MAGIC || found.f_type == RAMFS_MAGIC);
}
