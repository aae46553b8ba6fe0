// What a preview shows, and how it shortens long lists.
import server/scenarios { CommandResult, run_command, write_file }
import ../main { inputs, run_apply, tangled, tangled_report, with_files }

test "a preview shows the plan" with scenarios {
  with_files(tangled, () => {
    expect run_command("preview {inputs}") == CommandResult { stdout: tangled_report }
  })
}

test "a clean game needs no layers" with scenarios {
  with_files(tangled, () => {
    preview = run_command("preview clean --clean clean --mods library").stdout
    expect preview.contains("No mod was recognized.")
    expect preview.ends_with("There are no unexplained changes.\n")
  })
}

const changed_mod_report = """
  Scanned folder: 4 files, 14 B
  Clean game: 4 files, 17 B

  Installed mods, the earliest first:
    #  Mod     In place  Overwritten  Changed  Missing  Recognized by
    1  Swords         1            0        2        1  Data/axe.dds

  Last layer, of unexplained changes: 2 files, 7 B
    Edited:
      swords.ini  (was from Swords)
    Put back as in the clean game:
      Data/sword.dds  (was from Swords)
    Deleted:
      Movies/
      readme.txt  (was from Swords)

  """

test "the last layer says which of its changes were to a mod's files" with scenarios {
  files = """
    clean/game.ini=easy clean/Data/sword.dds=old clean/Movies/intro.bik=intro
    clean/Movies/outro.bik=outro library/Swords/Data/sword.dds=sharp library/Swords/Data/axe.dds=axe
    library/Swords/swords.ini=low library/Swords/readme.txt=about game/game.ini=easy
    game/Data/sword.dds=old game/Data/axe.dds=axe game/swords.ini=mine
    """

  with_files(files, () => {
    expect run_command("preview {inputs}") == CommandResult { stdout: changed_mod_report }
  })
}

const shared_loader_report = """
  Scanned folder: 6 files, 23 B
  Clean game: 1 file, 3 B

  Installed mods, the earliest first:
    #  Mod    In place  Overwritten  Changed  Missing  Recognized by
    1  Armor         2            0        0        0  armor.esp
    2  Maps          1            1        0        0  maps.esp
    3  Rain          1            1        0        0  rain.esp
    4  Boots         2            0        0        0  boots.esp
    Where the files don't decide the order, it goes by name.

  Evidence for that order:
    Armor or Boots overwrote Maps, Rain in 1 file
        loader.dll

  There are no unexplained changes.

  """

test "mods that share a file are named together as having overwritten it" with scenarios {
  files = """
    clean/game.exe=exe game/game.exe=exe game/loader.dll=v2 library/Armor/loader.dll=v2
    library/Armor/armor.esp=armor game/armor.esp=armor library/Boots/loader.dll=v2
    library/Boots/boots.esp=boots game/boots.esp=boots library/Maps/loader.dll=v1
    library/Maps/maps.esp=maps game/maps.esp=maps library/Rain/loader.dll=v0
    library/Rain/rain.esp=rain game/rain.esp=rain
    """

  with_files(files, () => {
    expect run_command("preview {inputs}") == CommandResult { stdout: shared_loader_report }
  })
}

test "a preview says where unexplained files may be from" with scenarios {
  files = """
    clean/a=0 game/a=0 game/own=1 game/b=9 game/Data/oak=green game/lib=common
    library/One/own=1 library/One/a=1 library/One/b=1 library/One/c=1
    library/Trees/v2/oak=green library/Two/lib=common library/Three/lib=common
    """

  with_files(files, () => {
    expect run_command("preview {inputs}").stdout.ends_with("""
        Edited:
          b  (was from One)
        Put back as in the clean game:
          a  (was from One)
        Added:
          Data/oak  (same as v2/oak in Trees)
          lib  (same as in Three or Two)
        Deleted:
          c  (was from One)

      """)
    expect run_command("preview {inputs}").stdout
      .contains("1  One         1            0        2        1  own")
  })
}

const empty_log_report = """
  Scanned folder: 2 files, 3 B
  Clean game: 1 file, 3 B

  No mod was recognized.

  No trace of these mods:
    Trees

  Last layer, of unexplained changes: 1 file, 0 B
    Added:
      log.txt

  """

test "an empty file that the game wrote is no trace of a mod" with scenarios {
  files = "clean/Game.exe=exe game/Game.exe=exe game/log.txt library/Trees/log.txt library/Trees/Data/tree.nif=tree"
  with_files(files, () => {
    expect run_command("preview {inputs}") == CommandResult { stdout: empty_log_report }
  })
}

const no_intro_report = """
  Scanned folder: 2 files, 3 B
  Clean game: 2 files, 8 B

  Installed mods, the earliest first:
    #  Mod       In place  Overwritten  Changed  Missing  Recognized by
    1  No Intro         1            0        0        0  Movies/intro.bik

  There are no unexplained changes.

  """

test "a mod that blanks a clean file is installed" with scenarios {
  files = "clean/Game.exe=exe clean/Movies/intro.bik=movie game/Game.exe=exe game/Movies/intro.bik"
  with_files(files, () => {
    write_file("library/No Intro/Movies/intro.bik", "")
    expect run_command("preview {inputs}") == CommandResult { stdout: no_intro_report }
  })
}

test "a long list is shortened unless all of it is asked for" with scenarios {
  mods = List.filled_by(22, n => "library/mod{n.zero_pad(2)}/a").join(" ")
  with_files("clean/x game/x {mods}", () => {
    expect run_command("preview {inputs}").stdout
      .contains("  mod19\n  and 2 more (--all lists them)\n")
    expect run_command("preview {inputs} --all").stdout.contains("  mod19\n  mod20\n  mod21\n\n")
  })
}

const clouds_report = """
  Scanned folder: 7 files, 16 B
  Clean game: 1 file, 3 B

  Installed mods, the earliest first:
    #  Mod     In place  Overwritten  Changed  Missing  Recognized by
    1  Sky            1            5        0        0  sky.esp
    2  Clouds         5            0        0        0  cloud1.dds
    Where the files don't decide the order, it goes by name.

  Evidence for that order:
    Clouds overwrote Sky in 5 files
        cloud1.dds
        cloud2.dds
        cloud3.dds
        and 2 more (--all lists them)

  There are no unexplained changes.

  """

test "an overwrite shows three of its files, unless all are asked for" with scenarios {
  files = """
    clean/game.exe=exe game/game.exe=exe library/Sky/sky.esp=sky game/sky.esp=sky
    library/Sky/cloud1.dds=1k library/Clouds/cloud1.dds=4k game/cloud1.dds=4k
    library/Sky/cloud2.dds=1k library/Clouds/cloud2.dds=4k game/cloud2.dds=4k
    library/Sky/cloud3.dds=1k library/Clouds/cloud3.dds=4k game/cloud3.dds=4k
    library/Sky/cloud4.dds=1k library/Clouds/cloud4.dds=4k game/cloud4.dds=4k
    library/Sky/cloud5.dds=1k library/Clouds/cloud5.dds=4k game/cloud5.dds=4k
    """

  with_files(files, () => {
    expect run_command("preview {inputs}") == CommandResult { stdout: clouds_report }
    whole = clouds_report.replace("and 2 more (--all lists them)", "cloud4.dds\n      cloud5.dds")
    expect run_apply("--all") == "{whole}\nWrote the layers to out.\n"
  })
}

test "apply shows whole lists if they're asked for" with scenarios {
  mods = List.filled_by(22, n => "library/mod{n.zero_pad(2)}/a").join(" ")
  with_files("clean/x game/x {mods}", () => {
    expect run_apply().contains("(--all lists them)")
    expect run_command("apply {inputs} --to whole --all").stdout.contains("  mod20\n  mod21\n\n")
  })
}

// The two print one report, so what it advises has to work for both.
test "apply takes every option that preview takes" with scenarios {
  with_files("", () => {
    of_apply = run_command("apply --help").stdout.words().list().map(word => "{word}")
    for word in run_command("preview --help").stdout.words() {
      if word.starts_with("--") { expect of_apply.has(word) }
    }
  })
}

test "a name can't send control characters to the terminal" with scenarios {
  with_files("clean/x game/x library/evil\u{1b}[2J/a", () => {
    expect run_command("preview {inputs}").stdout.contains("  evil\u{fffd}[2J\n")
  })
}
