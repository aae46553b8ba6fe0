// Names that differ only in case.
import io
import server/scenarios { CommandResult, read_file, run_command, write_file }
import ../main { expect_game_back, inputs, prepare, run_apply, run_rebuild, scan, with_files }
import ../samples { tree }

test "a mod's folder is written in the game's case" with scenarios {
  second = each("data", "DATA")
  files = "clean/Data/a=0 game/Data/a=1 game/Data/b=9 library/One/data/A=1 library/One/{second}/B=1"
  with_files(files, () => {
    expect run_apply().contains("upper and lower case:\n  One\n")
    expect scan("out/mods/One") == tree("Data/a=1 Data/b=1")
    expect_game_back()
  })
}

const recased = "clean/Data/Sword.dds=old game/Data/sword.dds=new library/Swords/Data/sword.dds=new"

const recased_applied = """
  Scanned folder: 1 file, 3 B
  Clean game: 1 file, 3 B
  Names in the clean game were changed to the game's upper and lower case.

  Installed mods, the earliest first:
    #  Mod     In place  Overwritten  Changed  Missing  Recognized by
    1  Swords         1            0        0        0  Data/sword.dds

  There are no unexplained changes.

  Wrote the layers to out.

  """

const recased_clean_report = """
  Scanned folder: 1 file, 3 B
  Clean game: 1 file, 3 B
  Names in the clean game were changed to the game's upper and lower case.

  No mod was recognized.

  No trace of these mods:
    Swords

  There are no unexplained changes.

  """

test "a clean file that a mod replaced in another case is back without the mod" with scenarios {
  with_files(recased, () => {
    expect run_command("apply {inputs} --to out") == CommandResult { stdout: recased_applied }
    expect run_command("preview out/clean --clean clean --mods library")
      == CommandResult { stdout: recased_clean_report }

    write_file("out/layers.json", read_file("out/layers.json")?.replace(`"Swords"`, "") else "")
    expect run_rebuild() == tree("Data/sword.dds=old")
  })
}

const lowered_report = """
  Scanned folder: 4 files, 15 B
  Clean game: 4 files, 16 B
  Names in the clean game were changed to the game's upper and lower case.

  Installed mods, the earliest first:
    #  Mod    In place  Overwritten  Changed  Missing  Recognized by
    1  Trees         1            0        0        0  data/tree.nif

  Names in these mods were changed to the game's upper and lower case:
    Trees

  Last layer, of unexplained changes: 1 file, 4 B
    Edited:
      game.ini
    Deleted:
      data/Intro.bik

  """

test "a game in lower case shows only what the player changed" with scenarios {
  files = """
    clean/Game.exe=exe clean/Game.ini=easy clean/Data/Rock.dds=rock clean/Data/Intro.bik=movie
    game/game.exe=exe game/game.ini=hard game/data/rock.dds=rock game/data/tree.nif=tree
    library/Trees/Data/Tree.nif=tree
    """

  with_files(files, () => {
    expect run_command("preview {inputs}") == CommandResult { stdout: lowered_report }
    run_apply()
    expect scan("out/clean")
      == tree("game.exe=exe game.ini=easy data/rock.dds=rock data/Intro.bik=movie")
    expect_game_back()
  })
}

test "two of the clean game's folders become one, and the report says so" with scenarios {
  with_files("clean/Data/a=0 game/Data/a=0 library/One/b=1", () => {
    prepare(() => io.make_folders("clean/data"))
    expect run_apply().contains("Names in the clean game were")
    expect scan("out/clean") == tree("Data/a=0")
  })
}

test "layers that have the clean game's own spelling still rebuild" with scenarios {
  with_files("old/clean/Data/Sword.dds=old old/mods/Swords/Data/sword.dds=new", () => {
    prepare(() => io.make_folders("old/personal"))
    write_file("old/layers.json", `{"order": ["Swords"], "deleted": ["Data/Sword.dds"]}`)
    expect run_command("rebuild old --to again").exit_code == 0
    expect scan("again") == tree("Data/sword.dds=new")
  })
}
