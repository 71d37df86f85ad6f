// A disk in memory, with a page cache that behaves as Linux's does.
import ./layout { block_size }
import ./posix { Cause, LockAction, SystemError }
import ./storage { Lock, Storage }

// What a power cut does to a page that was written but not synced.
pub type Fate = dropped | landed | cut_at(Cut) | wiped | scrambled
pub type Cut = Int where 0 < it < block_size

pub shared type FakeDisk {
  pub durable: List<u8> = [],
  pub cache: List<u8> = [],
  pub dirty_pages: List<Int> = [],
  pub bad_pages: List<Int> = [],  // Reading one of these fails.
  pub max_transfer: Size = 1 << 30,
  pub calls_left: Int? = none,            // Once this many have been made, every call fails.
  pub countdown_waits_for: Text? = none,  // No call is counted until one of this name.
  pub loses_next_sync: Bool = false,
}

pub fn disk_error(call: Str, cause: Cause = :bad_sector) -> SystemError {
  SystemError { call, cause, message: "Input/output error" }
}

// Lets this many calls through, counting from the next one of this name. Every call then fails.
pub fn FakeDisk.fail_after(edit self, count: Int, counting_from: Str) {
  @calls_left = count
  @countdown_waits_for = counting_from
}

pub fn FakeDisk.stop_failing(edit self) {
  @calls_left = none
  @countdown_waits_for = none
}

fn FakeDisk.count_call(edit self, call: Str) fails SystemError {
  if @countdown_waits_for is some(awaited) and call != awaited { return }
  @countdown_waits_for = none
  left = @calls_left else return
  if left == 0 { fail disk_error(call, :other) }
  @calls_left = left - 1
}

fn FakeDisk.write_back(edit self, page: Int, size: Int) {
  at = page * block_size
  end = min(at + size, @cache.size)
  @durable[at..end].copy_from(@cache[at..end])
}

pub fn FakeDisk.cut_power(edit self, fate: Fate) {
  for page in copy @dirty_pages {
    at = page * block_size
    match fate {
      :dropped => {}
      :landed => @write_back(page, block_size)
      :cut_at(size) => @write_back(page, size)
      :wiped => @durable[at..at + block_size].fill(0)
      :scrambled => for edit byte in @durable[at..at + block_size] { byte = byte *% 31 +% 7 }
    }
  }

  @dirty_pages.clear()
  @cache = copy @durable
  @stop_failing()
}

pub FakeDisk is Storage {
  fn has_name(edit self) -> Bool fails SystemError {
    @count_call("fstatat")
    true
  }

  fn size(edit self) -> Size fails SystemError {
    @count_call("fstat")
    @cache.size
  }

  fn read(edit self, at: Size, size: Size) -> List<u8> fails SystemError {
    @count_call("pread")
    end = min(at + min(size, @max_transfer), @cache.size)
    if at >= end { return [] }
    if @bad_pages.any(page => at / block_size <= page <= (end - 1) / block_size) {
      fail disk_error("pread")
    }

    copy @cache[at..end]
  }

  fn write(edit self, at: Size, bytes: [u8]) -> Int fails SystemError {
    @count_call("pwrite")
    count = min(bytes.size, @max_transfer)
    @cache.grow_to(at + count, 0)
    @durable.grow_to(at + count, 0)
    @cache[at..at + count].copy_from(bytes[..count])
    for page in at / block_size..(at + count).ceil_div(block_size) {
      _ = @dirty_pages.push_unique(page)
    }

    count
  }

  // After a failed sync the pages count as clean, so the cache shows data that the disk never got.
  fn sync(edit self) fails SystemError {
    @count_call("fdatasync")
    pages = replace(edit @dirty_pages, [])
    if replace(edit @loses_next_sync, false) { fail disk_error("fdatasync") }
    for page in pages { @write_back(page, block_size) }
  }

  fn drop_cache(edit self) fails SystemError {
    @count_call("posix_fadvise")
    for at in 0..@cache.size by block_size {
      end = min(at + block_size, @cache.size)
      if not @dirty_pages.has(at / block_size) { @cache[at..end].copy_from(@durable[at..end]) }
    }
  }

  fn lock(edit self, _lock: Lock, _action: LockAction) fails SystemError { @count_call("fcntl") }
}
