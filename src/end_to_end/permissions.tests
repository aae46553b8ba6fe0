// The permissions and times of what's written.
import file_details
import io
import system
import server/scenarios { main_host, run_command }
import ../main {
  inputs, mode_and_time, prepare, run_apply, run_rebuild, scan, small, with_files,
  with_linked_grass, write_sketch,
}
import ../samples { Sketch, tree }

test "a file that's still in the game keeps the permissions and time it has there" with scenarios {
  with_files("{small} clean/d=0 game/d=0 library/One/e=1", () => {
    prepare(
      () => for top in ["game", "clean", "library/One"] {
        time = system.FileTime.from_seconds(if top == "game" { 2000 } else { 1000 })
        folder = io.Folder.open_to_read(".").subfolder(top)
        for name in folder.list_names("") {
          path = Path.inside(".", "{top}/{name}") else panic("it's inside")
          file_details.chmod(path, if top == "game" { 0o750 } else { 0o640 })
          file_details.set_times(path, time, time)
        }
      }
    )

    run_apply()
    run_rebuild()
    from_game: List<Path> = [
      "out/mods/One/a", "out/personal/c", "out/clean/d", "again/a", "again/c", "again/d",
    ]
    for path in from_game { expect mode_and_time(path) == (0o750, 2000) }

    replaced: List<Path> = ["out/clean/a", "out/clean/b", "out/mods/One/e"]
    for path in replaced { expect mode_and_time(path) == (0o640, 1000) }
  })
}

test "a linked mod is written as a folder, with the permissions of what it leads to"
    with scenarios {
  with_linked_grass(() => {
    prepare(() => file_details.chmod("disk/grass-1.0", 0o710))
    run_apply()
    expect scan("out/mods")
      == tree("Grass/loader.dll=common Grass/Data/grass=green Grass/Data/weed=tall")
    expect mode_and_time("out/mods/Grass") == mode_and_time("disk/grass-1.0")
  })
}

fn files_and_folders() -> List<Path> {
  names = scan(".").filter((_, entry) => entry is not :link(_)).keys()
  names.map(name => Path.inside(".", name) else panic("it's inside"))
}

test "every copy keeps its permissions and time, and nothing new is more open than the game" (
  clean: Sketch,
  game: Sketch,
  mod: Sketch,
) with scenarios {
  with_files("game/own=1 library/One/own=1", () => {
    write_sketch("clean", clean)
    write_sketch("game", game)
    write_sketch("library/One", mod)
    time = system.FileTime.from_seconds(1000)
    before = files_and_folders()
    prepare(
      () => for path in before {
        file_details.chmod(path, 0o710)
        file_details.set_times(path, time, time)
      }
    )

    run_apply()
    run_rebuild()
    for path in files_and_folders() {
      match "{path}".trim_prefix("./") {
        "out" | "again" => expect mode_and_time(path).0 == 0o700
        "out/layers.json" | "out/report.txt" => expect mode_and_time(path).0 == 0o600
        else => expect mode_and_time(path) == (0o710, 1000)
      }
    }
  })
}

test "--to is private, and the files that aren't copies have a mode like the game's"
    with scenarios {
  (mode, kept) = each((0o700, 0o600), (0o744, 0o600), (0o750, 0o640), (0o755, 0o644))
  with_files(small, () => {
    prepare(() => file_details.chmod("game", mode))
    run_apply()
    run_rebuild()
    expect mode_and_time("out").0 == 0o700 and mode_and_time("again").0 == 0o700
    expect mode_and_time("out/report.txt").0 == kept and mode_and_time("out/layers.json").0 == kept
  })
}

test "a game that's open to a group or to all gives a --to that's open to neither" with scenarios {
  mode = each(0o750, 0o755)
  with_files("{small} game/Saves/secret=1", () => {
    prepare(() => {
      file_details.chown("game", none, 60)
      file_details.chmod("game", mode)
      file_details.chmod("game/Saves", 0o700)
    })

    expect run_apply().contains("Saves/secret")
    expect mode_and_time("out").0 == 0o700
  })
}

type Bits = Int where 0 <= it <= 0o77

test "nobody else can enter what's written, finished or not, however open its source is" (
  source_bits: Bits,
  umask: Bits,
  is_rebuilt: Bool,
  is_killed: Bool,
) with scenarios {
  with_files(small, () => {
    run_apply()
    source: Path = if is_rebuilt { "out" } else { "game" }
    prepare(() => file_details.chmod(source, 0o700 | source_bits))
    main_host().edit_disk(disk => { disk.default_umask = umask })

    before = scan(".")
    command = if is_rebuilt { "rebuild out --to new" } else { "apply {inputs} --to new" }
    if is_killed {
      scenarios.set_disk_fault(:slow(100ms))
      process = scenarios.start_command(command)
      scenarios.wait_for(1m, () => main_host().edit_disk(disk => {
        disk.files.any((path, _) => path.contains("-of-new/") and path.ends_with("/a"))
      }))

      process.signal(:kill)
      _ = process.wait_for_exit(1m)
      scenarios.set_disk_fault(:ok)
    } else {
      expect run_command(command).exit_code == 0
    }

    top = if is_killed { ".partial-tree-of-new" } else { "new" }
    expect scan(".").filter((path, _) => path.cut('/').0 != top) == before
    expect mode_and_time("./{top}").0 == 0o700
  })
}
