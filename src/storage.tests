import ./fake_disk { FakeDisk }

with Storage = FakeDisk {}

test "short writes and reads are carried on to the end" {
  Storage.max_transfer = each(1, 3, 100)
  write_all(2, "blizzard")
  expect read_exact(1, 9) == "\0blizzard".bytes
}

test "a write count that's impossible, or makes no progress, is a failure" {
  Storage.write.answer_next(each(0, -1, 5))
  expect write_all(0, "snow") fails SystemError { call: "pwrite", .. }
}

test "a read that ends early, or gives too much, is a failure" {
  write_all(0, "snow")
  expect read_exact(0, 5) fails SystemError { message: "returned 0 when asked for 1 bytes", .. }
  Storage.read.answer_next("blizzard".bytes)
  expect read_exact(0, 4) fails SystemError { message: "returned 8 when asked for 4 bytes", .. }
}

test "a failure partway through is passed on" {
  Storage.max_transfer = 2
  Storage.calls_left = 1
  expect write_all(0, "snow") fails SystemError { call: "pwrite", .. }
}
