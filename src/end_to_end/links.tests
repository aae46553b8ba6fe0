// Mods that are linked into the library, and the other links, which aren't followed.
import file_details
import io
import server/scenarios { CommandResult, read_file, run_command }
import ../main {
  expect_game_back, inputs, link, prepare, run_apply, run_rebuild, scan, with_files,
  with_linked_grass, write_sketch,
}
import ../samples { Sketch, listed_links }

const grass_report = """
  Scanned folder: 3 files, 14 B
  Clean game: 1 file, 3 B

  Installed mods, the earliest first:
    #  Mod    In place  Overwritten  Changed  Missing  Recognized by
    1  Grass         2            0        0        1  Data/grass

  Not called installed, since other mods have all of their files that were found:
    Trees

  Last layer, of unexplained changes: 0 files, 0 B
    Deleted:
      Data/weed  (was from Grass)

  """

test "a mod that's linked into the library is installed, and shares its files" with scenarios {
  with_linked_grass(() => {
    expect run_command("preview {inputs}") == CommandResult { stdout: grass_report }
  })
}

test "it makes no difference which mods are linked into the library" (
  clean: Sketch,
  game: Sketch,
  mods: [(Sketch, Bool); 3],
) with scenarios {
  with_files("linked/notes.txt=1 library/notes.txt=1", () => {
    write_sketch("clean", clean)
    write_sketch("game", game)
    for index, (mod, is_linked) in mods {
      write_sketch("library/{index}", mod)
      write_sketch(if is_linked { "disk/mod{index}" } else { "linked/{index}" }, mod)
      if is_linked { link("linked/{index}", to: "../disk/mod{index}") }
    }

    before = scan(".")
    expect run_command("apply {inputs} --to plain").exit_code == 0
    expect run_command("apply game --clean clean --mods linked --to out").exit_code == 0
    expect scan("out") == scan("plain")
    expect run_rebuild() == game.tree()
    expect scan(".").filter((path, _) => path.cut('/').0 is not "plain" | "out" | "again") == before
  })
}

const linked_data_report = """
  Scanned folder: 3 files, 0 B
  Clean game: 3 files, 3 B
  Names in the clean game were changed to the game's upper and lower case.

  Links that weren't followed, so what they lead to isn't in the layers:
    Data
    movies
    run

  No mod was recognized.

  No trace of these mods:
    One

  Last layer, of unexplained changes: 3 files, 0 B
    Edited:
      Data
      movies
      run
    Deleted:
      Data/a
      movies/b

  """

test "a link in place of one of the clean game's folders is pointed out" with scenarios {
  with_files("clean/Movies/b=0 clean/Data/a=0 clean/run=0 disk/a=1 library/One/Data/a=1", () => {
    prepare(() => io.make_folders("game"))
    for name in ["movies", "Data", "run"] { link("game/{name}", to: "../disk") }
    expect run_command("preview {inputs}") == CommandResult { stdout: linked_data_report }
  })
}

test "a link to a folder is pointed out in the game, the clean copy and a mod" with scenarios {
  files = """
    clean/run=exe game/run=exe disk/mods/sky=blue disk/data/rock=grey disk/trees/oak=green
    library/Trees/readme=about
    """

  with_files(files, () => {
    link("game/Mods", to: "../disk/mods")
    link("clean/Data", to: "../disk/data")
    link("library/Trees/Data", to: "../../disk/trees")
    expect listed_links(run_command("preview {inputs}").stdout)
      == ["Mods", "Data  (in the clean game)", "Data  (in Trees)"]
  })
}

// Where a link may lead, from the machine's working folder.
table Goal  | path: Str     | is_folder: Bool {
  folder    | "disk/folder" | true
  relayed   | "disk/relay"  | true
  game      | "game"        | true
  closed    | "shut"        | true
  file      | "disk/file"   | false
  nothing   | "disk/gone"   | false
  circle    | "disk/circle" | false
  forbidden | "shut/folder" | false
}

// These are in the order of their bytes, which isn't that of a walk.
const link_paths: [Str; 4] = ["Held", "dir-2", "dir/Sub/a", "dir/b"]

type Goals = [Goal?; 4]

// Makes links below `top`, and returns the paths of those that lead to folders.
fn make_links(top: Str, goals: Goals) -> List<Text> {
  var paths = List<Text>()
  for at, goal in goals {
    some(chosen) = goal else continue
    path = "{top}/{link_paths[at]}"
    prepare(() => io.Folder.open_to_edit(".").make_folders(path.cut_last('/').0))
    link(path, to: "{"../".repeat(path.count("/"))}{chosen.path}")
    if chosen.is_folder { paths.push(link_paths[at]) }
  }

  paths
}

// One is installed unless it's left out, and Two is a linked mod. Because of the game's DIR/SUB/A,
// the plan respells the others' links.
test "each link to a folder is listed as it's spelled on disk, and none is followed" (
  goals: [Goals; 4],
  is_left_out: Bool,
  anywhere: Bool,
) with scenarios {
  files = """
    game/own=1 game/DIR/SUB/A=0 clean/held/a=0 library/One/own=1 disk/two/a=2 disk/file=3
    disk/folder/hidden=4 shut/folder/hidden=4
    """

  with_files(files, () => {
    link("library/Two", to: "../disk/two")
    link("disk/relay", to: "folder")
    link("disk/circle", to: "circle")
    var expected = make_links("game", goals[0])

    // The game's Held hides the clean game's held/, unless the clean game has a Held too.
    if goals[0][0] is some(goal) and not goal.is_folder and goals[1][0] is none {
      expected.insert(0, "Held")
    }

    for at, (top, name) in [
      ("clean", "the clean game"),
      ("library/One", "One"),
      ("disk/two", "Two"),
    ] {
      expected += make_links(top, goals[at + 1]).map(path => "{path}  (in {name})")
    }

    prepare(() => file_details.chmod("shut", 0))
    options = "{if anywhere { "--anywhere" } else { "" }} {if is_left_out { "--leave-out One" } else { "" }}"
    expect listed_links(run_command("preview {inputs} {options}").stdout) == expected
    expect listed_links(run_apply(options)) == expected
    expect listed_links(read_file("out/report.txt") else "") == expected
    expect not scan("out").any((path, _) => path.ends_with("hidden"))
    expect_game_back()
  })
}
