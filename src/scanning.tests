import system { FakeDisk }
import ./samples { tree }

with Fs, Disk, FileInfo, FileControl = FakeDisk.new()

test "a scan has files, empty folders and links, and follows no link" {
  Fs.write_file("game/Data/a", "1")
  io.make_folders("game/Saves")
  file_details.make_symlink("Data", "game/alias")
  expect scan(io.Folder.open_to_read("game")) == tree("Data/a=1 Saves/ alias>Data")
}

test "all of a large file is compared" {
  bytes = List.filled_by(300_000, n => u8(n % 251))
  Fs.write_file("game/big", bytes)
  expect scan(io.Folder.open_to_read("game")).get("big") == :file(Contents.of(bytes))
}

test "a scan fails at what it can't read" {
  Fs.write_file("game/Data/a", "1")
  file_details.chmod(each("game/Data", "game/Data/a"), 0)
  expect scan(io.Folder.open_to_read("game")) fails io.Error { reason: :denied, .. }
}

test "a scan fails at a pipe" {
  io.make_folders("game")
  file_details.make_pipe("game/pipe", 0o600)
  expect scan(io.Folder.open_to_read("game")) fails io.Error { reason: :not_file, .. }
}

test "each folder in the library is a mod" {
  for path in ["mods/B/b", "mods/A/Data/a", "mods/C.zip"] { Fs.write_file(path, "1") }
  file_details.make_symlink("A", "mods/D")
  expect scan_library(io.Folder.open_to_read("mods")) == Library {
    mods: [Mod { name: "A", tree: tree("Data/a=1") }, Mod { name: "B", tree: tree("b=1") }],
    skipped: ["C.zip", "D"],
  }
}
