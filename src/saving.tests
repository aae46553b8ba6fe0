import error
import system { FakeDisk }
import unix
import ./samples { file, scan_folder, tree }

with Fs, Disk, FileInfo, FileControl = FakeDisk.new(), Process = unix.FakeProcess.new()

fn copy_item(path: Str, entry: Entry) -> Item {
  Item { path, filling: :copy_of(Original { source: 0, path, entry }) }
}

fn save(items: [Item]) { save_new_folder("out", ["in"], items) }

test "files, folders and links are copied, and new files are made" {
  Fs.write_file("in/d/big", List.filled_by(300_000, n => u8(n % 251)))
  Fs.write_file("in/empty", "")
  file_details.make_symlink("/elsewhere", "in/away")
  copies = scan_folder("in").map((path, entry) => copy_item(path, entry))
  save(copies + [Item { path: "d/new", filling: :new_file("1") }])
  expect scan_folder("out")
    == layers.Layer { entries: tree("d/new=1") }.laid_over(scan_folder("in"))
}

test "a copy keeps its permissions and its time" {
  Fs.write_file("in/run", "1")
  file_details.chmod("in/run", 0o750)
  time = system.FileTime.from_seconds(1_000_000)
  file_details.set_times("in/run", time, time)
  save([copy_item("run", file("1"))])
  expect file_details.metadata("out/run", follow: false) is some(details)
    and details.mode == 0o750
    and details.modified == time
}

test "nothing is saved if a file has changed since the scan" {
  Fs.write_file("in/a", "1")
  Fs.write_file("in/b", each("2", "", "11"))
  expect save([copy_item("a", file("1")), copy_item("b", file("1"))]) fails io.Error {
    reason: :changed,
    ..,
  }

  expect io.list_names(".") == ["in"]
}

test "nothing is saved if a file has gone since the scan" {
  Fs.write_file("in/a", "1")
  expect save([copy_item("a", file("1")), copy_item("b", file("1"))]) fails io.Error {
    reason: :missing,
    ..,
  }

  expect io.list_names(".") == ["in"]
}

test "a folder that's already there is left alone" {
  Fs.write_file("in/a", "1")
  Fs.write_file("out/mine", "9")
  expect save([copy_item("a", file("1"))]) fails error.Error { code: "exists", .. }
  expect scan_folder("out") == tree("mine=9")
}
