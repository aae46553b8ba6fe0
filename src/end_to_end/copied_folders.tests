// Finding where each mod's folders were copied, with --anywhere.
import file_details
import server/scenarios { CommandResult, run_command }
import ../main {
  expect_game_back, inputs, link, mode_and_time, prepare, run_apply, scan, with_files,
}
import ../samples { tree }

const scattered = """
  clean/Data/sword.dds=old clean/game.ini=easy game/Data/axe.dds=axe game/Data/sword.dds=sharp
  game/Data/Trees/oak.nif=oak game/game.ini=hard game/hud.dll=hud library/Weapons/axe.dds=axe
  library/Weapons/sword.dds=blunt library/Sharp_Swords/Sharp_v2/Data/sword.dds=sharp
  library/Sharp_Swords/readme.txt=about library/Forest/oak.nif=oak library/Hud/hud.dll=hud
  library/Rain/rain.dds=rain
  """

const scattered_report = """
  Scanned folder: 5 files, 18 B
  Clean game: 2 files, 7 B

  Installed mods, the earliest first:
    #  Mod           In place  Overwritten  Changed  Missing  Recognized by
    1  Forest               1            0        0        0  Data/Trees/oak.nif
    2  Hud                  1            0        0        0  hud.dll
    3  Weapons              1            1        0        0  Data/axe.dds
    4  Sharp Swords         1            0        0        0  Data/sword.dds
    Where the files don't decide the order, it goes by name.

  Where these mods were copied:
    Forest: ./ to Data/Trees/
    Weapons: ./ to Data/
    Sharp Swords: Sharp v2/ to ./

  Evidence for that order:
    Sharp Swords overwrote Weapons in 1 file
        Data/sword.dds

  No trace of these mods:
    Rain

  Last layer, of unexplained changes: 1 file, 4 B
    Edited:
      game.ini

  """

const scattered_at_top_report = """
  Scanned folder: 5 files, 18 B
  Clean game: 2 files, 7 B

  Installed mods, the earliest first:
    #  Mod  In place  Overwritten  Changed  Missing  Recognized by
    1  Hud         1            0        0        0  hud.dll

  No trace of these mods:
    Forest
    Rain
    Sharp Swords
    Weapons

  Last layer, of unexplained changes: 4 files, 15 B
    Edited:
      Data/sword.dds  (same as Sharp v2/Data/sword.dds in Sharp Swords)
      game.ini
    Added:
      Data/Trees/oak.nif  (same as oak.nif in Forest)
      Data/axe.dds  (same as axe.dds in Weapons)

  """

test "mods are found wherever they were copied, but only if that's asked for" with scenarios {
  with_files(scattered, () => {
    expect run_command("preview {inputs} --anywhere") == CommandResult { stdout: scattered_report }
    expect run_command("preview {inputs}") == CommandResult { stdout: scattered_at_top_report }
  })
}

const with_options = """
  clean/Data/game.esm=game game/Data/game.esm=game game/Data/a.esp=plugin game/Data/b.bsa=archive
  game/Data/bark.dds=bark game/Data/leaf.dds=leaf_4k library/Trees/00_Core/a.esp=plugin
  library/Trees/00_Core/b.bsa=archive library/Trees/00_Core/bark.dds=bark
  library/Trees/00_Core/leaf.dds=leaf_1k library/Trees/10_Big/leaf.dds=leaf_4k
  library/Trees/11_Small/leaf.dds=leaf_512 library/Trees/11_Small/bark.dds=bark
  library/Trees/readme.txt=about
  """

const options_applied = """
  Scanned folder: 5 files, 28 B
  Clean game: 1 file, 4 B

  Installed mods, the earliest first:
    #  Mod    In place  Overwritten  Changed  Missing  Recognized by
    1  Trees         4            0        0        0  Data/a.esp

  Where these mods were copied:
    Trees: 00 Core/ to Data/
    Trees: 10 Big/ to Data/

  There are no unexplained changes.

  Wrote the layers to out.

  """

const options_layer_report = """
  Scanned folder: 5 files, 28 B
  Clean game: 1 file, 4 B

  Installed mods, the earliest first:
    #  Mod    In place  Overwritten  Changed  Missing  Recognized by
    1  Trees         4            0        0        0  Data/a.esp

  There are no unexplained changes.

  """

test "a mod's options are written as one layer, ready for the game's top" with scenarios {
  with_files(with_options, () => {
    expect run_command("apply {inputs} --anywhere --to out")
      == CommandResult { stdout: options_applied }
    expect run_command("preview game --clean clean --mods out/mods")
      == CommandResult { stdout: options_layer_report }
    expect_game_back()
  })
}

const nested = """
  clean/Data/Textures/sky.dds=grey game/Data/Textures/sky.dds=blue_4k
  game/Data/Textures/sun.dds=sun_4k game/Data/Sky.esp=plugin library/Sky/Sky.esp=plugin
  library/Sky/readme.txt=about library/Sky/textures/sky.dds=blue
  library/Sky/Optional/Big/textures/sky.dds=blue_4k
  library/Sky/Optional/Big/textures/sun.dds=sun_4k
  """

const nested_report = """
  Scanned folder: 3 files, 19 B
  Clean game: 1 file, 4 B

  Installed mods, the earliest first:
    #  Mod  In place  Overwritten  Changed  Missing  Recognized by
    1  Sky         3            0        0        1  Data/Sky.esp

  Where these mods were copied:
    Sky: Optional/Big/ to Data/
    Sky: ./ to Data/

  Names in these mods were changed to the game's upper and lower case:
    Sky

  Last layer, of unexplained changes: 0 files, 0 B
    Deleted:
      Data/readme.txt  (was from Sky)

  """

test "an option inside a copied folder is taken out of it" with scenarios {
  with_files(nested, () => {
    expect run_command("preview {inputs} --anywhere") == CommandResult { stdout: nested_report }
  })
}

const backed_up = """
  clean/Data/game.esm=game game/Data/game.esm=game game/Data/a.dds=aa game/Data/b.dds=mine
  game/Backup/a.dds=aa game/Backup/b.dds=bb library/Armor/Data/a.dds=aa
  library/Armor/Data/b.dds=bb
  """

const backed_up_report = """
  Scanned folder: 5 files, 14 B
  Clean game: 1 file, 4 B

  Installed mods, the earliest first:
    #  Mod    In place  Overwritten  Changed  Missing  Recognized by
    1  Armor         1            0        1        0  Data/a.dds

  Last layer, of unexplained changes: 3 files, 8 B
    Edited:
      Data/b.dds  (was from Armor)
    Added:
      Backup/a.dds  (same as Data/a.dds in Armor)
      Backup/b.dds  (same as Data/b.dds in Armor)

  """

test "a backup doesn't win" with scenarios {
  with_files(backed_up, () => {
    expect run_command("preview {inputs} --anywhere") == CommandResult { stdout: backed_up_report }
  })
}

const tied = """
  clean/game.exe=exe game/game.exe=exe game/Loader/plugins/map.dll=map
  library/Map/Dark/map.dll=map library/Map/Dark/map.cfg=dark library/Map/Light/map.dll=map
  library/Map/Light/map.cfg=light
  """

const tied_report = """
  Scanned folder: 2 files, 6 B
  Clean game: 1 file, 3 B

  Installed mods, the earliest first:
    #  Mod  In place  Overwritten  Changed  Missing  Recognized by
    1  Map         1            0        0        1  Loader/plugins/map.dll

  Where these mods were copied:
    Map: Dark/ to Loader/plugins/

  Last layer, of unexplained changes: 0 files, 0 B
    Deleted:
      Loader/plugins/map.cfg  (was from Map)

  """

test "of two options that fit equally, the first is taken" with scenarios {
  with_files(tied, () => {
    expect run_command("preview {inputs} --anywhere") == CommandResult { stdout: tied_report }
  })
}

const stray = """
  clean/Data/rock.dds=rock game/Data/rock.dds=rock game/Backup/rock.dds=rock
  game/Data/grass.esp=grass game/Data/wind.dll=wind library/Grass/Main/grass.esp=grass
  library/Grass/Extras/wind.dll=wind library/Wind/wind.dll=wind library/Wind/wind.cfg=cfg
  library/Rocks/rock.dds=rock library/Rocks/rocks.esp=rocks
  """

const stray_report = """
  Scanned folder: 4 files, 17 B
  Clean game: 1 file, 4 B

  Installed mods, the earliest first:
    #  Mod    In place  Overwritten  Changed  Missing  Recognized by
    1  Grass         1            0        0        0  Data/grass.esp

  Where these mods were copied:
    Grass: Main/ to Data/

  Not called installed, since other mods have all of their files that were found:
    Wind

  No trace of these mods:
    Rocks

  Last layer, of unexplained changes: 2 files, 8 B
    Added:
      Backup/rock.dds  (same as rock.dds in Rocks)
      Data/wind.dll  (same as Extras/wind.dll in Grass)

  """

test "files that are shared, or that the clean game has, make no copy" with scenarios {
  with_files(stray, () => {
    expect run_command("preview {inputs} --anywhere") == CommandResult { stdout: stray_report }
  })
}

test "what the game no longer has is written from where it is in the mod" with scenarios {
  files = """
    clean/Data/x=0 game/Data/x=0 game/Data/Sky/a=1 game/Data/Sky/b=9 library/notes.txt
    disk/Main/sky/a=1 disk/Main/sky/B=2 disk/Main/Docs/readme=3 disk/Spare/c=4
    """

  with_files(files, () => {
    link("library/Sky", to: "../disk")
    prepare(() => file_details.chmod("disk/Main/Docs", 0o710))
    run_apply("--anywhere")
    expect scan("out/mods/Sky") == tree("Data/Sky/a=1 Data/Sky/b=2 Data/Docs/readme=3")
    expect mode_and_time("out/mods/Sky/Data/Docs") == mode_and_time("disk/Main/Docs")
    expect_game_back()
  })
}

const split_up = """
  clean/Engine/core.dll=core clean/Data/game.esm=game game/Engine/core.dll=core
  game/Data/game.esm=game library/Sky/plugins/sky.dll=hook library/Sky/textures/moon.dds=moon
  library/Sky/textures/sun.dds=sun game/Engine/plugins/sky.dll=hook game/Data/textures/moon.dds=moon
  game/Data/textures/sun.dds=sun
  """

const split_up_report = """
  Scanned folder: 5 files, 19 B
  Clean game: 2 files, 8 B

  Installed mods, the earliest first:
    #  Mod  In place  Overwritten  Changed  Missing  Recognized by
    1  Sky         3            0        0        0  Data/textures/moon.dds

  Where these mods were copied:
    Sky: ./ to Data/
    Sky: plugins/ to Engine/plugins/

  There are no unexplained changes.

  """

test "a mod whose folders went to different places is found whole" with scenarios {
  with_files(split_up, () => {
    expect run_command("preview {inputs} --anywhere") == CommandResult { stdout: split_up_report }
  })
}

const edited_config = """
  clean/Engine/core.dll=core clean/Data/game.esm=game game/Engine/core.dll=core
  game/Data/game.esm=game library/Sky/Data/a.dds=aa library/Sky/Data/config/sky.ini=low
  game/Data/a.dds=aa game/Data/config/sky.ini=mine game/Backup/config/sky.ini=low
  """

const edited_config_report = """
  Scanned folder: 5 files, 17 B
  Clean game: 2 files, 8 B

  Installed mods, the earliest first:
    #  Mod  In place  Overwritten  Changed  Missing  Recognized by
    1  Sky         1            0        1        0  Data/a.dds

  Last layer, of unexplained changes: 2 files, 7 B
    Edited:
      Data/config/sky.ini  (was from Sky)
    Added:
      Backup/config/sky.ini  (same as Data/config/sky.ini in Sky)

  """

test "a file that was edited isn't traded for its backup" with scenarios {
  with_files(edited_config, () => {
    expect run_command("preview {inputs} --anywhere")
      == CommandResult { stdout: edited_config_report }
  })
}

const split_and_overwritten = """
  clean/Engine/core.dll=core clean/Data/game.esm=game game/Engine/core.dll=core
  game/Data/game.esm=game library/Sky/plugins/sky.dll=hook library/Sky/plugins/loader.ini=sky
  library/Sky/a.dds=aa library/Sky/b.dds=bb library/Sky/c.dds=cc
  library/Rain/Data/plugins/rain.esp=rain library/Rain/Engine/plugins/loader.ini=wet
  game/Data/a.dds=aa game/Data/b.dds=bb game/Data/c.dds=cc game/Data/plugins/rain.esp=rain
  game/Engine/plugins/sky.dll=hook game/Engine/plugins/loader.ini=wet
  """

const split_and_overwritten_applied = """
  Scanned folder: 8 files, 25 B
  Clean game: 2 files, 8 B

  Installed mods, the earliest first:
    #  Mod   In place  Overwritten  Changed  Missing  Recognized by
    1  Sky          4            1        0        0  Data/a.dds
    2  Rain         2            0        0        0  Data/plugins/rain.esp
    Where the files don't decide the order, it goes by name.

  Where these mods were copied:
    Sky: ./ to Data/
    Sky: plugins/ to Engine/plugins/

  Evidence for that order:
    Rain overwrote Sky in 1 file
        Engine/plugins/loader.ini

  There are no unexplained changes.

  Wrote the layers to out.

  """

test "both halves of a split mod count for the order, and are written" with scenarios {
  with_files(split_and_overwritten, () => {
    expect run_command("apply {inputs} --anywhere --to out")
      == CommandResult { stdout: split_and_overwritten_applied }
    expect scan("out/mods/Sky") == tree("""
      Data/a.dds=aa Data/b.dds=bb Data/c.dds=cc
      Engine/plugins/sky.dll=hook Engine/plugins/loader.ini=sky
      """)
    expect_game_back()
  })
}

const packed_music_report = """
  Scanned folder: 3 files, 15 B
  Clean game: 1 file, 4 B

  Installed mods, the earliest first:
    #  Mod     In place  Overwritten  Changed  Missing  Recognized by
    1  Loose          1            0        0        1  Data/loose.esp
    2  Bundle         1            0        0        0  Data/music
    Where the files don't decide the order, it goes by name.

  Where these mods were copied:
    Loose: ./ to Data/
    Bundle: v2/ to ./

  Evidence for that order:
    Bundle overwrote Loose in 1 file
        Data/music

  There are no unexplained changes.

  """

test "one mod's file can overwrite a folder that another's copy laid" with scenarios {
  files = """
    clean/Data/game.esm=game game/Data/game.esm=game library/Loose/music/theme.ogg=tune
    library/Loose/loose.esp=loose library/Bundle/v2/Data/music=packed game/Data/loose.esp=loose
    game/Data/music=packed
    """

  with_files(files, () => {
    expect run_command("preview {inputs} --anywhere")
      == CommandResult { stdout: packed_music_report }
  })
}
