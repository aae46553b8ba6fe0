// How evidence that no order explains is shown.
import server/scenarios { CommandResult, run_command }
import ../main { inputs, with_files }

test "a preview shows contradictory evidence" with scenarios {
  files = """
    clean/x game/x game/a=1 game/b=1 game/c=2
    library/One/a=1 library/One/b=1 library/One/c=1 library/Two/a=2 library/Two/b=2 library/Two/c=2
    """

  with_files(files, () => {
    expect run_command("preview {inputs}").stdout.contains("""
      Contradiction 1: no order explains all of these.
        One overwrote Two in 2 files
            a
            b
        Two overwrote One in 1 file (overruled: left to the last layer)
            c
      """)
  })
}

test "a circle of three is shown whole, without the mods that have no part in it" with scenarios {
  files = """
    clean/x game/x game/a=1 game/b=2 game/c=3 game/own=4 game/b2=2 game/c2=3
    library/One/a=1 library/One/c=1 library/Two/a=2 library/Two/b=2
    library/Three/b=3 library/Three/c=3 library/Aside/a=4 library/Aside/own=4
    library/One/c2=1 library/Two/b2=2 library/Three/b2=3 library/Three/c2=3
    """

  with_files(files, () => {
    expect run_command("preview {inputs}").stdout.contains("""
      Contradiction 1: no order explains all of these.
        Three overwrote One in 2 files
            c
            c2
        Two overwrote Three in 2 files
            b
            b2
        One overwrote Two in 1 file (overruled: left to the last layer)
            a
      """)
  })
}

// Base came first and Patch last. Then the player put Base's three skies back.
const put_back = """
  clean/Game.exe=exe game/Game.exe=exe
  library/Base/Base.esp=Base game/Base.esp=Base library/Patch/Patch.esp=Patch game/Patch.esp=Patch
  library/Base/sky1.dds=Base library/Patch/sky1.dds=Patch game/sky1.dds=Base
  library/Base/sky2.dds=Base library/Patch/sky2.dds=Patch game/sky2.dds=Base
  library/Base/sky3.dds=Base library/Patch/sky3.dds=Patch game/sky3.dds=Base
  """

// A mod that overwrote two of Base's files, and had two of its own overwritten by Patch.
fn between(mod: Str) -> Text {
  pairs = ["{mod.lower_ascii()}1", "{mod.lower_ascii()}2"].map(name => """
    library/Base/{name}.dds=Base library/{mod}/{name}.dds={mod} game/{name}.dds={mod}
    library/{mod}/{name}.nif={mod} library/Patch/{name}.nif=Patch game/{name}.nif=Patch
    """)

  "library/{mod}/{mod}.esp={mod} game/{mod}.esp={mod} {pairs.join(" ")}"
}

const put_back_report = """
  Scanned folder: 21 files, 96 B
  Clean game: 1 file, 3 B

  Installed mods, the earliest first:
    #  Mod    In place  Overwritten  Changed  Missing  Recognized by
    1  Base          4            6        0        0  Base.esp
    2  Armor         3            2        0        0  Armor.esp
    3  Hair          3            2        0        0  Hair.esp
    4  Trees         3            2        0        0  Trees.esp
    5  Patch         7            0        3        0  Patch.esp
    Where the files don't decide the order, it goes by name.

  Evidence for that order:
    Armor overwrote Base in 2 files
        armor1.dds
        armor2.dds
    Patch overwrote Armor in 2 files
        armor1.nif
        armor2.nif
    Hair overwrote Base in 2 files
        hair1.dds
        hair2.dds
    Patch overwrote Hair in 2 files
        hair1.nif
        hair2.nif
    Trees overwrote Base in 2 files
        trees1.dds
        trees2.dds
    Patch overwrote Trees in 2 files
        trees1.nif
        trees2.nif

  Contradiction 1: no order explains all of these.
    Armor overwrote Base in 2 files
        armor1.dds
        armor2.dds
    Patch overwrote Armor in 2 files
        armor1.nif
        armor2.nif
    Base overwrote Patch in 3 files (overruled: left to the last layer)
        sky1.dds
        sky2.dds
        sky3.dds

  Last layer, of unexplained changes: 3 files, 12 B
    Edited:
      sky1.dds  (was from Patch; same as in Base)
      sky2.dds  (was from Patch; same as in Base)
      sky3.dds  (was from Patch; same as in Base)

  """

test "three files that were put back make one contradiction" with scenarios {
  with_files("{put_back} {between("Armor")} {between("Hair")} {between("Trees")}", () => {
    expect run_command("preview {inputs}") == CommandResult { stdout: put_back_report }
  })
}

test "three files that were put back make one contradiction, with fifty mods in between"
    with scenarios {
  with_files("{put_back} {List.filled_by(50, n => between("Mod{n}")).join(" ")}", () => {
    preview = run_command("preview {inputs}").stdout
    expect preview.count(": no order explains all of these.") == 1
    expect preview.contains("Last layer, of unexplained changes: 3 files")
    expect preview.contains("   1  Base ") and preview.contains("  52  Patch ")
  })
}

test "a short preview leaves out no mod and no contradiction" with scenarios {
  pairs = List.filled_by(21, n => """
    game/a{n}=1 library/A{n}/a{n}=1 library/A{n}/b{n}=1 library/A{n}/Common={n}
    game/b{n}=2 library/B{n}/a{n}=2 library/B{n}/b{n}=2
    """)

  with_files("clean/x game/x game/Common=z library/Z/Common=z {pairs.join(" ")}", () => {
    preview = run_command("preview {inputs}").stdout
    expect preview.count(": no order explains all of these.") == 21
    expect preview.contains("  43  Z ")
    expect preview.contains(", A8 and 1 more in 1 file\n")
  })
}
