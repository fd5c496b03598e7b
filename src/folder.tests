import file_details
import system { FakeDisk }
import tasks

with Fs, Disk, FileInfo, FileControl = FakeDisk.new()

// Saves the files a minute apart.
fn save_all(names: [Str]) {
  io.make_folders("snaps")
  for name in names {
    io.save("snaps/{name}", "")
    _ = tasks.sleep(1m)
  }
}

fn series_in(folder: Path, suffix: Str, order: Order) -> List<Text> {
  names_of(list(folder, suffix, order).series())
}

test "numbers in names are compared as numbers" {
  save_all(["s10", "s9", "s008", "s0", "s100000000000000000000000", "r11", "s9.2", "s9.10"])
  expect series_in("snaps", "", :by_name)
    == ["r11", "s0", "s008", "s9", "s9.2", "s9.10", "s10", "s100000000000000000000000"]
}

test "any two numbers sort by value" (a: u32, b: u32) {
  expect (name_key("s{a}.snap") < name_key("s{b}.snap")) == (a < b)
}

test "the order can be by time instead" {
  save_all(["noon", "evening", "midnight"])
  expect series_in("snaps", "", :by_time) == ["noon", "evening", "midnight"]
}

test "hidden files, folders and other suffixes are left out, and named" {
  save_all(["1.snap", ".2.snap", "notes.txt"])
  io.make_folders("snaps/old.snap")
  listing = list("snaps", ".snap", :by_name)
  expect names_of(listing.series()) == ["1.snap"]
    and listing.left_out == [".2.snap", "notes.txt", "old.snap"]
}

test "names settle a tie between times" {
  save_all(["z"])
  for name in ["s10", "s9", "s100"] { io.save("snaps/{name}", "") }
  expect series_in("snaps", "", :by_time) == ["z", "s9", "s10", "s100"]
}

test "names that spell the same number are all kept" {
  save_all(["s8", "s008", "s08", "s7"])
  expect series_in("snaps", "", :by_name) == ["s7", "s008", "s08", "s8"]
}

test "names that are dates and times are in the order they were taken" {
  names: List<Str> = ["2026-9-30T9.05", "2026-9-30T23.00", "2026-10-1T0.00", "2027-01-06T06.00"]
  save_all(names.reversed())
  expect series_in("snaps", "", :by_name) == names.map(name => "{name}")
}

test "a link is taken if it's the only name here for its file" {
  save_all(["1.snap", "2.old"])
  file_details.make_symlink("2.old", "snaps/2.snap")
  expect series_in("snaps", ".snap", :by_name) == ["1.snap", "2.snap"]

  file_details.make_symlink("2.old", "snaps/latest.snap")
  expect list("snaps", ".snap", :by_name) fails SameFile { first: "2.snap", second: "latest.snap" }
}
