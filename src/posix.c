// The C side of posix.stet.
#define _GNU_SOURCE
#define _FILE_OFFSET_BITS 64
#include <errno.h>
#include <fcntl.h>
#include <signal.h>
#include <stdio.h>
#include <stdlib.h>
#include <string.h>
#include <sys/file.h>
#include <sys/stat.h>
#include <unistd.h>
#include "stet.h"

struct Folder { int fd; };
struct File { int fd; };

static Cause cause_of(int code) {
  switch (code) {
    case ENOENT: return Cause_missing;
    case EEXIST: return Cause_exists;
    case EAGAIN: return Cause_locked;
    // File systems that checksum their data report a bad sector with one of the last two.
    case EIO: case EBADMSG: case EILSEQ: return Cause_bad_sector;
    default: return Cause_other;
  }
}

static StetOutcome failure(const char *call, int code) {
  char buffer[128];
  return fail_with_SystemError((SystemError){
    .call = stet_string(call),
    .cause = cause_of(code),
    .message = stet_string(strerror_r(code, buffer, sizeof buffer)),
  });
}

static void *allocate(size_t size) {
  void *memory = malloc(size);
  if (!memory) abort();
  return memory;
}

// Nothing depends on the result of close, since all that's called saved has been synced.
static void posix_free_Folder(Folder *self) { close(self->fd); free(self); }
static void posix_free_File(File *self) { close(self->fd); free(self); }

static StetOutcome posix_Folder_open(Text path, StetOutcome ok(Folder *result)) {
  signal(SIGXFSZ, SIG_IGN);  // So that pwrite reports a limit on file size, and doesn't end the process.
  int fd = open(path.data, O_RDONLY | O_DIRECTORY | O_CLOEXEC);
  if (fd < 0) return failure("open", errno);
  Folder *folder = allocate(sizeof *folder);
  folder->fd = fd;
  return ok(folder);
}

static StetOutcome posix_Folder_lock(Folder *self, StetOutcome ok(void)) {
  return TEMP_FAILURE_RETRY(flock(self->fd, LOCK_EX)) == 0 ? ok() : failure("flock", errno);
}

static StetOutcome posix_Folder_fsync(Folder *self, StetOutcome ok(void)) {
  return fsync(self->fd) == 0 ? ok() : failure("fsync", errno);
}

static StetOutcome posix_Folder_open_file(Folder *self, Text name, Access access, StetOutcome ok(File *result)) {
  static const int flags[] = {
    [Access_read] = O_RDONLY,
    [Access_update] = O_RDWR,
    [Access_create] = O_RDWR | O_CREAT | O_EXCL,
  };
  // O_NONBLOCK keeps a named pipe from hanging the open, and does nothing to an ordinary file.
  int fd = openat(self->fd, name.data, flags[access] | O_NOFOLLOW | O_NONBLOCK | O_CLOEXEC, 0666);
  if (fd < 0) return failure("open", errno);
  File *file = allocate(sizeof *file);
  file->fd = fd;
  return ok(file);
}

static StetOutcome posix_Folder_rename(Folder *self, Text from, Text to, StetOutcome ok(void)) {
  int outcome = renameat2(self->fd, from.data, self->fd, to.data, RENAME_NOREPLACE);
  return outcome == 0 ? ok() : failure("rename", errno);
}

static StetOutcome posix_Folder_rename_over(Folder *self, Text from, Text to, StetOutcome ok(void)) {
  return renameat(self->fd, from.data, self->fd, to.data) == 0 ? ok() : failure("rename", errno);
}

static StetOutcome posix_Folder_link(Folder *self, Text from, Text to, StetOutcome ok(void)) {
  return linkat(self->fd, from.data, self->fd, to.data, 0) == 0 ? ok() : failure("link", errno);
}

static StetOutcome posix_Folder_unlink(Folder *self, Text name, StetOutcome ok(void)) {
  return unlinkat(self->fd, name.data, 0) == 0 ? ok() : failure("unlink", errno);
}

static StetOutcome posix_Folder_identity_of(Folder *self, Text name, StetOutcome ok(Identity result)) {
  struct stat status;
  if (fstatat(self->fd, name.data, &status, AT_SYMLINK_NOFOLLOW) != 0) return failure("fstatat", errno);
  return ok((Identity){.device = status.st_dev, .inode = status.st_ino});
}

static StetOutcome posix_File_identity(File *self, StetOutcome ok(Identity result)) {
  struct stat status;
  if (fstat(self->fd, &status) != 0) return failure("fstat", errno);
  return ok((Identity){.device = status.st_dev, .inode = status.st_ino});
}

static StetOutcome posix_File_size(File *self, StetOutcome ok(int64_t result)) {
  struct stat status;
  return fstat(self->fd, &status) == 0 ? ok(status.st_size) : failure("fstat", errno);
}

static StetOutcome posix_File_pread(File *self, int64_t at, int64_t size, StetOutcome ok(Bytes result)) {
  uint8_t *buffer = stet_allocate(size);
  ssize_t count = TEMP_FAILURE_RETRY(pread(self->fd, buffer, size, at));
  return count >= 0 ? ok((Bytes){buffer, count}) : failure("pread", errno);
}

static StetOutcome posix_File_pwrite(File *self, int64_t at, Bytes bytes, StetOutcome ok(int64_t result)) {
  ssize_t count = TEMP_FAILURE_RETRY(pwrite(self->fd, bytes.data, bytes.size, at));
  return count >= 0 ? ok(count) : failure("pwrite", errno);
}

// Never retry this. Linux reports a lost write once, and a second call would then succeed.
static StetOutcome posix_File_fdatasync(File *self, StetOutcome ok(void)) {
  return fdatasync(self->fd) == 0 ? ok() : failure("fdatasync", errno);
}

static StetOutcome posix_File_drop_cache(File *self, StetOutcome ok(void)) {
  int code = posix_fadvise(self->fd, 0, 0, POSIX_FADV_DONTNEED);
  return code == 0 ? ok() : failure("posix_fadvise", code);
}

static StetOutcome posix_File_lock_byte(File *self, int64_t byte, LockAction action, StetOutcome ok(void)) {
  static const short types[] = {
    [LockAction_share] = F_RDLCK,
    [LockAction_own] = F_WRLCK,
    [LockAction_own_now] = F_WRLCK,
    [LockAction_release] = F_UNLCK,
  };
  struct flock lock = {.l_type = types[action], .l_whence = SEEK_SET, .l_start = byte, .l_len = 1};
  int command = action == LockAction_own_now ? F_OFD_SETLK : F_OFD_SETLKW;
  return TEMP_FAILURE_RETRY(fcntl(self->fd, command, &lock)) == 0 ? ok() : failure("fcntl", errno);
}
