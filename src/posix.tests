// These tests call the real C code, each in an empty folder.
import ./scratch { hut_folder }

test "bytes are written, synced and read at an offset" {
  file = hut_folder().open_file("a", :create)
  expect file.pwrite(2, "snow") == 4
  file.fdatasync()
  file.drop_cache()
  expect file.size() == 6
  expect file.pread(1, 3) == "\0sn".bytes
  expect file.pread(4, 100) == "ow".bytes
  expect file.pread(6, 100).is_empty()
}

test "a failed call is reported with its name" {
  folder = hut_folder()
  expect folder.open_file("a", :update) fails SystemError { cause: :missing, .. }
  _ = folder.open_file("a", :create)
  expect folder.open_file("a", :create) fails SystemError { cause: :exists, .. }
  expect folder.open_file("a", :read).pwrite(0, "x") fails SystemError { call: "pwrite", .. }
}

test "a rename never replaces a file" {
  folder = hut_folder()
  folder.lock()
  _ = folder.open_file("a", :create)
  _ = folder.open_file("b", :create)
  expect folder.rename("a", "b") fails SystemError { cause: :exists, .. }
  folder.unlink("b")
  folder.rename("a", "b")
  folder.fsync()
  expect folder.unlink("a") fails SystemError { cause: :missing, .. }
}

test "a link keeps the very file that a rename replaces, and never replaces one itself" {
  folder = hut_folder()
  first = folder.open_file("a", :create).identity()
  second = folder.open_file("b", :create).identity()
  expect folder.link("a", "b") fails SystemError { call: "link", cause: :exists, .. }
  folder.link("a", "c")
  folder.rename_over("b", "a")
  expect folder.identity_of("a") == second and folder.identity_of("c") == first
  expect folder.rename_over("b", "a") fails SystemError { call: "rename", cause: :missing, .. }
}

test "a locked byte keeps out another owner until it's released" {
  folder = hut_folder()
  first = folder.open_file("a", :create)
  second = folder.open_file("a", :update)
  first.lock_byte(0, each(LockAction.share, :own))
  expect second.lock_byte(0, :own_now) fails SystemError { cause: :locked, .. }
  second.lock_byte(1, :own_now)
  first.lock_byte(0, :release)
  second.lock_byte(0, :own_now)
}
