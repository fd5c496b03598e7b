import system { FakeDisk }
import tasks

with Fs, Disk, FileInfo, FileControl = FakeDisk.new()

// Saves the files a minute apart.
fn save_all(names: [Str]) {
  io.make_folders("snaps")
  for name in names {
    io.save("snaps/{name}", "")
    _ = tasks.sleep(1m)
  }
}

test "numbers in names are compared as numbers" {
  save_all(["s10", "s9", "s008", "s0", "s100000000000000000000000", "r11", "s9.2", "s9.10"])
  expect list("snaps", "", :by_name).names
    == ["r11", "s0", "s008", "s9", "s9.2", "s9.10", "s10", "s100000000000000000000000"]
}

test "any two numbers sort by value" (a: u32, b: u32) {
  expect (name_key("s{a}.snap") < name_key("s{b}.snap")) == (a < b)
}

test "the order can be by time instead" {
  save_all(["noon", "evening", "midnight"])
  expect list("snaps", "", :by_time).names == ["noon", "evening", "midnight"]
}

test "hidden files, folders and other suffixes are left out, and named" {
  save_all(["1.snap", ".2.snap", "notes.txt"])
  io.make_folders("snaps/old.snap")
  listing = list("snaps", ".snap", :by_name)
  expect listing.names == ["1.snap"] and listing.left_out == [".2.snap", "notes.txt", "old.snap"]
}
