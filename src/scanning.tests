import system { FakeDisk }
import ./samples { make_link, scan_folder, tree }

with Fs, Disk, FileInfo, FileControl = FakeDisk.new()

test "a scan has files, empty folders and links, and follows no link" {
  Fs.write_file("game/Data/a", "1")
  io.make_folders("game/Saves")
  file_details.make_symlink("Data", "game/alias")
  expect scan_folder("game") == tree("Data/a=1 Saves/ alias>Data")
}

test "all of a large file is compared" {
  bytes = List.filled_by(300_000, n => u8(n % 251))
  Fs.write_file("game/big", bytes)
  expect scan_folder("game").get("big") == :file(Contents.of(bytes))
}

test "a scan fails at what it can't read" {
  Fs.write_file("game/Data/a", "1")
  file_details.chmod(each("game/Data", "game/Data/a"), 0)
  expect scan_folder("game") fails io.Error { reason: :denied, .. }
}

test "a scan fails at a pipe" {
  io.make_folders("game")
  file_details.make_pipe("game/pipe", 0o600)
  expect scan_folder("game") fails io.Error { reason: :not_file, .. }
}

test "each folder in the library is a mod, and so is each link to one" {
  for path in ["mods/B/b", "mods/A/Data/a", "mods/C.zip", "disk/d/d"] { Fs.write_file(path, "1") }
  make_link("mods/D", to: "../disk/d")
  make_link("mods/E", to: "D")
  make_link("disk/d/inner", to: "../../mods/A")
  library = list_library("mods")
  linked = tree("d=1 inner>../../mods/A")
  expect library.skipped == ["C.zip"]
  expect library.mods.map(mod => mod.scan()) == [
    ScannedMod { name: "A", tree: tree("Data/a=1") },
    ScannedMod { name: "B", tree: tree("b=1") },
    ScannedMod { name: "D", tree: linked },
    ScannedMod { name: "E", tree: linked },
  ]
}

test "a link in the library that leads to a file or to nothing is skipped" {
  Fs.write_file("disk/file", "1")
  io.make_folders("mods")
  file_details.make_pipe("disk/pipe", 0o600)
  make_link(
    "mods/A",
    to: each("../disk/file", "../disk/pipe", "../disk/gone", "../disk/file/in", "A"),
  )
  library = list_library("mods")
  expect library.mods.is_empty() and library.skipped == ["A"]
}

test "a link in the library that can't be followed isn't taken to lead to nothing" {
  Fs.write_file("disk/a/file", "1")
  io.make_folders("mods")
  make_link("mods/A", to: "../disk/a")
  file_details.chmod("disk", 0)
  expect list_library("mods") fails io.Error { reason: :denied, .. }
}
