// What a preview shows, and how it shortens long lists.
import server/scenarios { CommandResult, run_command, write_file }
import ../main { inputs, run_apply, tangled, tangled_report, with_files }

test "a preview shows the plan" with scenarios {
  with_files(tangled, () => {
    expect run_command("preview {inputs}") == CommandResult { stdout: tangled_report }
  })
}

test "a clean game needs no layers" with scenarios {
  with_files(tangled, () => {
    preview = run_command("preview clean --clean clean --mods library").stdout
    expect preview.contains("No mod was recognized.")
    expect preview.ends_with("There are no unexplained changes.\n")
  })
}

test "a preview says where unexplained files may be from" with scenarios {
  files = """
    clean/a=0 game/a=0 game/own=1 game/b=9 game/Data/oak=green game/lib=common
    library/One/own=1 library/One/a=1 library/One/b=1 library/One/c=1
    library/Trees/v2/oak=green library/Two/lib=common library/Three/lib=common
    """

  with_files(files, () => {
    expect run_command("preview {inputs}").stdout.ends_with("""
        Edited:
          b  (was from One)
        Put back as in the clean game:
          a  (was from One)
        Added:
          Data/oak  (same as v2/oak in Trees)
          lib  (same as in Three or Two)
        Deleted:
          c  (was from One)

      """)
    expect run_command("preview {inputs}").stdout
      .contains("1  One         1            0        2        1  own")
  })
}

const empty_log_report = """
  Scanned folder: 2 files, 3 B
  Clean game: 1 file, 3 B

  No mod was recognized.

  No trace of these mods:
    Trees

  Last layer, of unexplained changes: 1 file, 0 B
    Added:
      log.txt

  """

test "an empty file that the game wrote is no trace of a mod" with scenarios {
  files = "clean/Game.exe=exe game/Game.exe=exe game/log.txt library/Trees/log.txt library/Trees/Data/tree.nif=tree"
  with_files(files, () => {
    expect run_command("preview {inputs}") == CommandResult { stdout: empty_log_report }
  })
}

const no_intro_report = """
  Scanned folder: 2 files, 3 B
  Clean game: 2 files, 8 B

  Installed mods, the earliest first:
    #  Mod       In place  Overwritten  Changed  Missing  Recognized by
    1  No Intro         1            0        0        0  Movies/intro.bik

  There are no unexplained changes.

  """

test "a mod that blanks a clean file is installed" with scenarios {
  files = "clean/Game.exe=exe clean/Movies/intro.bik=movie game/Game.exe=exe game/Movies/intro.bik"
  with_files(files, () => {
    write_file("library/No Intro/Movies/intro.bik", "")
    expect run_command("preview {inputs}") == CommandResult { stdout: no_intro_report }
  })
}

test "a long list is shortened unless all of it is asked for" with scenarios {
  mods = List.filled_by(22, n => "library/mod{n.zero_pad(2)}/a").join(" ")
  with_files("clean/x game/x {mods}", () => {
    expect run_command("preview {inputs}").stdout
      .contains("  mod19\n  and 2 more (--all lists them)\n")
    expect run_command("preview {inputs} --all").stdout.contains("  mod19\n  mod20\n  mod21\n\n")
  })
}

test "apply shows whole lists if they're asked for" with scenarios {
  mods = List.filled_by(22, n => "library/mod{n.zero_pad(2)}/a").join(" ")
  with_files("clean/x game/x {mods}", () => {
    expect run_apply().contains("(--all lists them)")
    expect run_command("apply {inputs} --to whole --all").stdout.contains("  mod20\n  mod21\n\n")
  })
}

// The two print one report, so what it advises has to work for both.
test "apply takes every option that preview takes" with scenarios {
  with_files("", () => {
    of_apply = run_command("apply --help").stdout.words().list().map(word => "{word}")
    for word in run_command("preview --help").stdout.words() {
      if word.starts_with("--") { expect of_apply.has(word) }
    }
  })
}

test "a name can't send control characters to the terminal" with scenarios {
  with_files("clean/x game/x library/evil\u{1b}[2J/a", () => {
    expect run_command("preview {inputs}").stdout.contains("  evil\u{fffd}[2J\n")
  })
}
