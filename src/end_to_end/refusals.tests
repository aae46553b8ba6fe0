// Folders, options and names that are turned down.
import file_details
import io
import server/scenarios { CommandResult, run_command, write_file }
import ../layers
import ../main {
  assorted, inputs, link, prepare, run_apply, scan, small, tangled, with_files, with_linked_grass,
}

pub fn refusal(message: Str) -> CommandResult {
  CommandResult { exit_code: 2, stderr: "untangle: {message}\n" }
}

pub const to_outside = "--to has to be outside the folders that are read"
const inputs_outside = "the game and its clean copy have to be outside the library"

fn library_inside(folder: Str) -> CommandResult {
  refusal("{folder}: with --anywhere, the library has to be outside the game and its clean copy")
}

pub fn no_mod_called(names: Str) -> CommandResult {
  refusal("--leave-out: the library has no mod called {names}")
}

fn given_twice(option: Str, found: CommandResult) -> Bool {
  found.exit_code == 2 and found.stdout == "" and found.stderr.contains("{option} was given twice")
}

test "folders that can't be used are reported" with scenarios {
  with_files(tangled, () => {
    expect run_command("preview nowhere --clean clean --mods library")
      == CommandResult { exit_code: 1, stderr: "untangle: \"nowhere\": no such file or folder\n" }
    for overlapping in [
      "game --clean clean --mods .",
      "library/Armor --clean clean --mods library",
      "game --clean library/Armor --mods library",
    ] {
      expect run_command("preview {overlapping}") == refusal(inputs_outside)
    }

    expect run_command("preview game").exit_code == 2
  })
}

test "the destination has to be new, and outside the inputs" with scenarios {
  with_files("{tangled} taken/mine=1", () => {
    before = scan(".")
    expect run_command("apply {inputs} --to taken")
      == CommandResult { exit_code: 1, stderr: "untangle: \"taken\": it already exists\n" }

    for inside in ["game/out", "clean/Data/out", "library/out", "taken/../game/out"] {
      expect run_command("apply {inputs} --to {inside}") == refusal(to_outside)
    }

    expect scan(".") == before
  })
}

test "a link, an empty folder or a missing parent doesn't get past the checks on --to"
    with scenarios {
  with_files(small, () => {
    run_apply()
    prepare(() => {
      io.make_folders("empty")
      file_details.make_symlink("game", "alias")
      file_details.make_symlink("game/new", "dangling")
    })

    before = scan(".")
    exists = ": it already exists\n"
    outside = "{to_outside}\n"
    for (command, exit_code, ending) in [
      ("apply {inputs} --to empty", 1, exists),
      ("apply {inputs} --to dangling", 1, exists),
      ("apply {inputs} --to no/out", 1, "no such file or folder\n"),
      ("apply {inputs} --to alias/out", 2, outside),
      ("apply alias --clean clean --mods library --to game/out", 2, outside),
      ("rebuild out --to game", 1, exists),
      ("rebuild out --to out/personal/again", 2, outside),
    ] {
      found = run_command(command)
      expect found.exit_code == exit_code and found.stderr.ends_with(ending)
      expect scan(".") == before
    }
  })
}

test "a linked mod's folder counts as library, and is never changed" with scenarios {
  with_linked_grass(() => {
    before = scan(".")
    for (command, message) in [
      ("apply {inputs} --to disk/grass-1.0/out", to_outside),
      ("apply {inputs} --to library/Grass/Data/out", to_outside),
      ("preview disk/grass-1.0 --clean clean --mods library", inputs_outside),
      ("preview game --clean library/Grass/Data --mods library", inputs_outside),
      ("apply disk/grass-1.0/Data --clean clean --mods library --to out", inputs_outside),
    ] {
      expect run_command(command) == refusal(message)
      expect scan(".") == before
    }
  })
}

const downloaded = """
  clean/game.exe=exe game/game.exe=exe game/trees.dll=trees game/Downloads/Grass/grass.dll=grass
  game/Downloads/Trees/trees.dll=trees
  """

const downloaded_report = """
  Scanned folder: 4 files, 18 B
  Clean game: 1 file, 3 B

  Installed mods, the earliest first:
    #  Mod    In place  Overwritten  Changed  Missing  Recognized by
    1  Trees         1            0        0        0  trees.dll

  No trace of these mods:
    Grass

  Last layer, of unexplained changes: 2 files, 10 B
    Added:
      Downloads/Grass/grass.dll  (same as grass.dll in Grass)
      Downloads/Trees/trees.dll  (same as trees.dll in Trees)

  """

test "a library inside the game is refused, but only with --anywhere" with scenarios {
  with_files(downloaded, () => {
    command = "preview game --clean clean --mods game/Downloads"
    expect run_command("{command} --anywhere") == library_inside("game/Downloads")
    expect run_command(command) == CommandResult { stdout: downloaded_report }
  })
}

test "with --anywhere, a library inside the clean copy is refused, and nothing is written"
    with scenarios {
  files = """
    clean/game.exe=exe clean/Downloads/Trees/trees.dll=trees game/game.exe=exe game/trees.dll=trees
    """

  with_files(files, () => {
    before = scan(".")
    expect run_command("apply game --clean clean --mods clean/Downloads --anywhere --to out")
      == library_inside("clean/Downloads")
    expect scan(".") == before
  })
}

// Where a library or a linked mod may be kept. The link game/away leads out of the game.
table Shelf    | folder: Str {
  outside      | "disk"
  beside_game  | "game-2"
  behind_link  | "game/away"
  in_game      | "game"
  deep_in_game | "game/Data/old"
  in_clean     | "clean"
}

// Trees is installed. Grass was only downloaded, and is linked into the library. The command names
// each folder by a link, so that its spelling says nothing about where it is.
test "with --anywhere, just a library that a scan would reach is refused" (
  library: Shelf,
  linked: Shelf,
  is_left_out: Bool,
  is_applied: Bool,
) with scenarios {
  with_files("clean/run=exe game/run=exe game/Data/trees=oak away/notes=1", () => {
    link("game/away", to: "../away")
    real = [library, linked].map(shelf => shelf.folder.replace("game/away", "away"))
    write_file("{real[0]}/lib/Trees/trees", "oak")
    write_file("{real[1]}/grass/grass", "green")
    link("{real[0]}/lib/Grass", to: "{"../".repeat(real[0].count("/") + 2)}{linked.folder}/grass")
    link("m", to: "{library.folder}/lib")
    link("g", to: "game")
    link("c", to: "clean")

    before = scan(".")
    command = if is_applied { "apply --to out" } else { "preview" }
    leave_out = if is_left_out { "--leave-out Grass" } else { "" }
    found = run_command("{command} g --clean c --mods m --anywhere {leave_out}")
    if (scan("game").keys() + scan("clean").keys()).any(
      path => layers.split(path).1 is "lib" | "grass"
    ) {
      expect found.exit_code == 2 and found.stdout == "" and found.stderr.contains("library")
      expect scan(".") == before
    } else {
      expect found.exit_code == 0
      expect found.stdout.contains(
        "  Data/trees\n\nWhere these mods were copied:\n  Trees: ./ to Data/\n\n"
      )
    }

    expect run_command("preview g --clean c --mods m {leave_out}").exit_code == 0
  })
}

test "a second library is refused, and not taken in place of the first" with scenarios {
  files = """
    clean/game.exe=exe game/game.exe=exe game/hook.dll=hook library/Rain/hook.dll=hook
    more/Sky/hook.dll=hook
    """

  with_files(files, () => {
    expect given_twice("--mods", run_command("preview {inputs} --mods more"))
  })
}

test "a second destination is refused" with scenarios {
  with_files(small, () => {
    run_apply()
    expect given_twice("--to", run_command("rebuild out --to one --to two"))
  })
}

test "no folder can be named twice, even alike, but a flag can be repeated" with scenarios {
  with_files(small, () => {
    run_apply("--all --all --anywhere --anywhere")
    before = scan(".")
    for command in ["preview {inputs}", "apply {inputs} --to new", "rebuild out --to new"] {
      words = command.words().list()
      for at, option in words {
        if not option.starts_with("--") { continue }
        expect given_twice(option, run_command("{command} {option} {words[at + 1]}"))
        expect given_twice(option, run_command("{command} {option}=other"))
      }
    }

    expect scan(".") == before
  })
}

test "a name that isn't a mod's is refused, and nothing is written" with scenarios {
  with_files(assorted, () => {
    before = scan(".")
    for command in ["preview {inputs}", "apply {inputs} --to out"] {
      for name in ["notes.txt", "hud", "Hud/", "library/Hud", "Fog H", "", "--all"] {
        expect run_command("{command} --leave-out '{name}'") == no_mod_called("\"{name}\"")
      }

      expect run_command(
        "{command} --leave-out Sky --leave-out Hud --leave-out Sea --leave-out Sky"
      ) == no_mod_called(`"Sky" or "Sea"`)
    }

    expect scan(".") == before
  })
}
