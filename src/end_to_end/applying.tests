// What apply writes, and what rebuild makes of it.
import server/scenarios { CommandResult, read_file, run_command, write_file }
import ../main {
  expect_game_back, inputs, run_apply, run_rebuild, scan, tangled, tangled_report, with_files,
  write_sketch,
}
import ../samples { Sketch, tree }
import ./refusals { refusal, to_outside }

test "applying writes the layers, and changes nothing else" with scenarios {
  with_files(tangled, () => {
    before = scan(".")
    expect run_command("apply {inputs} --to out")
      == CommandResult { stdout: "{tangled_report}\nWrote the layers to out.\n" }
    expect scan("out/clean") == scan("clean")
    expect scan("out/mods")
      == scan("library").filter((path, _) => path.cut('/').0 is "Armor" | "Swords")
    expect scan("out/personal") == tree("game.ini=hard Saves/one=hero")
    expect read_file("out/report.txt") == tangled_report
    expect read_file("out/layers.json") == """
      \{
        "order": [
          "Armor",
          "Swords"
        ],
        "deleted": [
          "Movies",
          "Movies/intro"
        ]
      }

      """
    expect scan(".").filter((path, _) => path.cut('/').0 != "out") == before
  })
}

test "rebuilding gives the scanned folder back" with scenarios {
  with_files(tangled, () => {
    run_apply()
    expect_game_back()
  })
}

test "any folder is rebuilt from its layers" (clean: Sketch, game: Sketch, mods: [Sketch; 3])
    with scenarios {
  with_files("", () => {
    write_sketch("clean", clean)
    write_sketch("game", game)
    for index, mod in mods { write_sketch("library/{index}", mod) }
    run_apply()
    expect run_rebuild() == game.tree()
    expect scan("out/clean") == clean.tree()
    written = scan("out/mods")
    expect written == scan("library").filter((path, _) => written.has(path.cut('/').0))
  })
}

test "with --anywhere, any folder is rebuilt from its layers" (
  clean: Sketch,
  game: Sketch,
  mods: [Sketch; 2],
) with scenarios {
  with_files("game/own=1 library/0/v2/own=1", () => {
    write_sketch("clean", clean)
    write_sketch("game", game)
    write_sketch("library/0/v2", mods[0])
    write_sketch("library/1", mods[1])
    run_apply("--anywhere")
    expect_game_back()
  })
}

test "the player can take a mod out of the order" with scenarios {
  with_files(tangled, () => {
    run_apply()
    write_file("out/layers.json", `{"order": ["Armor"], "deleted": ["Movies"]}`)
    expect run_rebuild()
      == tree("Data/sword=rusty Data/armor=steel lib=common game.ini=hard run=exe Saves/one=hero")
  })
}

const old_layers_report = """
  Scanned folder: 3 files, 14 B
  Clean game: 3 files, 12 B

  Installed mods, the earliest first:
    #  Mod    In place  Overwritten  Changed  Missing  Recognized by
    1  Armor         2            0        0        0  Data/armor.dds

  No trace of these mods:
    Swords

  Last layer, of unexplained changes: 1 file, 4 B
    Edited:
      game.ini
    Deleted:
      Movies/

  """

test "layers from an earlier run are rebuilt, without a mod that isn't in their order"
    with scenarios {
  files = """
    old/clean/Data/sword.dds=old old/clean/Movies/intro.bik=intro old/clean/game.ini=easy
    old/mods/Armor/Data/sword.dds=rusty old/mods/Armor/Data/armor.dds=steel
    old/mods/Swords/Data/sword.dds=sharp old/personal/game.ini=hard
    """

  with_files(files, () => {
    write_file("old/layers.json", `{"order": ["Armor"], "deleted": ["Movies"]}`)
    expect run_command("rebuild old --to old/personal/again") == refusal(to_outside)
    expect run_command("rebuild old --to again")
      == CommandResult { stdout: "Wrote the game to again.\n" }
    expect run_command("preview again --clean old/clean --mods old/mods")
      == CommandResult { stdout: old_layers_report }
  })
}

test "layers that are damaged aren't rebuilt" with scenarios {
  with_files(tangled, () => {
    run_apply()
    for (manifest, message) in [
      (`{"order": ["Gone"], "deleted": []}`, `"out/mods/Gone": no such file or folder`),
      (`{"order": ["../clean"], "deleted": []}`, `"out/mods/../clean": no such file or folder`),
      (`{"order": []}`, `out/layers.json: "deleted": is needed`),
    ] {
      write_file("out/layers.json", manifest)
      expect run_command("rebuild out --to again")
        == CommandResult { exit_code: 1, stderr: "untangle: {message}\n" }
    }

    expect not scan(".").has("again")
  })
}
