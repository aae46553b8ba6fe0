// Mods that the player names with --leave-out.
import server/scenarios { CommandResult, read_file, run_command, write_file }
import ../main {
  assorted, expect_game_back, inputs, run_apply, run_rebuild, scan, with_files, with_linked_grass,
  write_sketch,
}
import ../samples { Sketch, tree }
import ./refusals { no_mod_called, refusal, to_outside }

const stray_licence = """
  clean/Data/city.esm=town clean/game.ini=easy game/Data/city.esm=town game/game.ini=easy
  game/LICENSE=gpl game/hud.dll=hud library/Big_Cities/LICENSE=gpl
  library/Big_Cities/Data/city.esm=metropolis library/Big_Cities/Data/tower.nif=tower
  library/Hud/hud.dll=hud library/Rain/Data/rain.dds=rain
  """

const stray_licence_report = """
  Scanned folder: 4 files, 14 B
  Clean game: 2 files, 8 B

  Installed mods, the earliest first:
    #  Mod  In place  Overwritten  Changed  Missing  Recognized by
    1  Hud         1            0        0        0  hud.dll

  Left out, as you asked:
    Big Cities

  No trace of these mods:
    Rain

  Last layer, of unexplained changes: 1 file, 3 B
    Added:
      LICENSE  (same as in Big Cities)

  """

test "a mod that's left out has no layer, and no deletions" with scenarios {
  with_files(stray_licence, () => {
    expect run_command("preview {inputs}").stdout.contains("Data/tower.nif  (was from Big Cities)")
    expect run_command("preview {inputs} --leave-out 'Big Cities'")
      == CommandResult { stdout: stray_licence_report }
  })
}

const crossed = """
  clean/a=0 clean/b=0 game/a=axe_a game/b=bow_b library/Axes/a=axe_a library/Axes/b=axe_b
  library/Bows/a=bow_a library/Bows/b=bow_b
  """

const crossed_report = """
  Scanned folder: 2 files, 10 B
  Clean game: 2 files, 2 B

  Installed mods, the earliest first:
    #  Mod   In place  Overwritten  Changed  Missing  Recognized by
    1  Axes         1            0        1        0  a

  Left out, as you asked:
    Bows

  Last layer, of unexplained changes: 1 file, 5 B
    Edited:
      b  (was from Axes; same as in Bows)

  """

test "a mod that's left out contradicts nothing" with scenarios {
  with_files(crossed, () => {
    expect run_command("preview {inputs} --leave-out Bows")
      == CommandResult { stdout: crossed_report }
  })
}

const assorted_report = """
  Scanned folder: 4 files, 13 B
  Clean game: 1 file, 4 B

  No mod was recognized.

  Left out, as you asked:
    Hud
    Map
    Rain

  Not called installed, since other mods have all of their files that were found:
    Fog
    Fog HD

  No trace of these mods:
    Snow

  Skipped in the library, since they aren't folders:
    notes.txt

  Last layer, of unexplained changes: 3 files, 9 B
    Added:
      fog.dds  (same as in Fog or Fog HD)
      hud.dll  (same as in Hud)
      map.dll  (same as in Map)

  """

test "several mods can be left out, and each is listed once" with scenarios {
  with_files(assorted, () => {
    expect run_command(
      "preview {inputs} --leave-out Rain --leave-out Map --leave-out Hud --leave-out Map"
    ) == CommandResult { stdout: assorted_report }
  })
}

const old_version = """
  clean/Data/base.esm=base game/Data/base.esm=base game/Data/trees.esp=two
  game/Data/oak.nif=tall_oak game/Backup/trees.esp=one library/Trees_v1/trees.esp=one
  library/Trees_v1/oak.nif=oak library/Trees_v2/trees.esp=two library/Trees_v2/oak.nif=tall_oak
  """

const old_version_applied = """
  Scanned folder: 4 files, 18 B
  Clean game: 1 file, 4 B

  Installed mods, the earliest first:
    #  Mod       In place  Overwritten  Changed  Missing  Recognized by
    1  Trees v2         2            0        0        0  Data/oak.nif

  Where these mods were copied:
    Trees v2: ./ to Data/

  Left out, as you asked:
    Trees v1

  Last layer, of unexplained changes: 1 file, 3 B
    Added:
      Backup/trees.esp  (same as trees.esp in Trees v1)

  Wrote the layers to out.

  """

const old_version_rebuilt_report = """
  Scanned folder: 4 files, 18 B
  Clean game: 4 files, 18 B

  No mod was recognized.

  No trace of these mods:
    Trees v2

  There are no unexplained changes.

  """

test "with --anywhere, an old version is left out of the layers, which give the game back"
    with scenarios {
  with_files(old_version, () => {
    expect run_command(
      "apply {inputs} --anywhere --leave-out 'Trees v2' --leave-out 'trees v1' --to out"
    ) == no_mod_called(`"trees v1"`)
    expect run_command("apply {inputs} --anywhere --leave-out 'Trees v1' --to out")
      == CommandResult { stdout: old_version_applied }
    expect read_file("out/report.txt")
      == old_version_applied.trim_suffix("\nWrote the layers to out.\n")
    run_rebuild()
    expect run_command("preview again --clean game --mods out/mods")
      == CommandResult { stdout: old_version_rebuilt_report }
  })
}

test "a linked mod is left out by its link's name, and still counts as library" with scenarios {
  with_linked_grass(() => {
    expect run_command("preview {inputs} --leave-out grass-1.0") == no_mod_called(`"grass-1.0"`)
    expect run_command("apply {inputs} --leave-out Grass --to disk/grass-1.0/out")
      == refusal(to_outside)

    expect run_apply("--leave-out Grass").contains(
      "No mod was recognized.\n\nLeft out, as you asked:\n  Grass\n\nNot called installed"
    )
    expect scan("out/mods").is_empty()
  })
}

test "a name can start with a dash, and leaves out no mod that's spelled otherwise" with scenarios {
  with_files("clean/x game/x game/a=1 game/b=2 library/-old/a=1 library/-Old/b=2", () => {
    run_apply("--leave-out -old")
    expect scan("out/mods") == tree("-Old/b=2")
  })
}

// Each mod has a file of its own in the game, so it's installed unless it's left out.
test "just the mods that aren't left out get folders, and any game is rebuilt from them" (
  clean: Sketch,
  game: Sketch,
  mods: [(Sketch, Bool); 3],
  anywhere: Bool,
) with scenarios {
  with_files("", () => {
    write_sketch("clean", clean)
    write_sketch("game", game)
    var options = if anywhere { "--anywhere" } else { "" }, kept = List<Text>()
    for index, (mod, is_left_out) in mods {
      write_sketch("library/{index}", mod)
      write_file("library/{index}/own{index}", "1")
      write_file("game/own{index}", "1")
      if is_left_out { options.add(" --leave-out {index}") } else { kept.push("{index}") }
    }

    run_apply(options)
    expect scan("out/mods").keys().filter(path => not path.has('/')).sorted() == kept
    expect_game_back()
  })
}
