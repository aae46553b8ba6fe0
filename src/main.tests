// What the scenes in end_to_end/ share. They run the real main on a simulated machine.
import file_details
import io
import server/scenarios { CommandResult, main_host, run_command, write_file }
import ./layers
import ./samples { Sketch }

// Runs a scene on a machine that has these files, each of which is written as PATH=CONTENTS. An
// underscore stands for a space.
pub fn with_files(listing: Str, scene: fn()) {
  scenarios.run(main, autostart: false, () => {
    for word in listing.words() {
      (path, contents) = word.cut('=')
      write_file(path.replace("_", " "), (contents else "").replace("_", " "))
    }

    scene()
  })
}

// Works on the simulated machine's disk.
pub fn prepare<E>(work: fn() fails E) {
  main_host().run_function(() => work() catch _ { panic("couldn't prepare the disk") })
}

pub fn link(path: Str, to: Str) { prepare(() => samples.make_link(path, to)) }

pub fn write_sketch(folder: Path, sketch: Sketch) {
  main_host().run_function(() => {
    {
      top = io.Folder.open_or_create(folder)
      for path, entry in sketch.tree() {
        match entry {
          :folder => top.make_folders(path)
          :link(target) => file_details.make_symlink_below(top, path, target)
          :file(_) => for text in ["1", "2", "3", ""] {
            if samples.file(text) == entry { top.save(path, text) }
          }
        }
      }
    } catch e {
      panic("couldn't write a sketch: {e}")
    }
  })
}

// Returns what the simulated machine has in a folder.
pub fn scan(folder: Path) -> layers.Tree {
  main_host().run_function(() => {
    samples.scan_folder(folder) catch e { panic("couldn't scan: {e}") }
  })
}

pub fn mode_and_time(path: Path) -> (Int, Int) {
  main_host().run_function(() => {
    found = file_details.metadata(path, follow: false) catch e { panic("couldn't look: {e}") }
    details = found else panic("it's missing")
    (Int(details.mode), details.modified.seconds)
  })
}

// The folders that most scenes have.
pub const inputs = "game --clean clean --mods library"

// Applies the plan to out/, and returns what that printed.
pub fn run_apply(options: Str = "") -> ignorable Text {
  applied = run_command("apply {inputs} {options} --to out")
  expect applied.exit_code == 0
  applied.stdout
}

// Rebuilds out/ as again/, and returns what's in that.
pub fn run_rebuild() -> ignorable layers.Tree {
  expect run_command("rebuild out --to again")
    == CommandResult { stdout: "Wrote the game to again.\n" }
  scan("again")
}

pub fn expect_game_back() { expect run_rebuild() == scan("game") }

// One overwrote a. Then the player deleted b and added c.
pub const small = "clean/a=0 clean/b=0 library/One/a=1 game/a=1 game/c=9"

// Swords was copied over Armor. Then the player edited game.ini, deleted the intro and saved.
pub const tangled = """
  clean/Data/sword=plain clean/game.ini=easy clean/Movies/intro=long clean/run=exe
  library/Armor/Data/sword=rusty library/Armor/Data/armor=steel library/Armor/lib=common
  library/Swords/Data/sword=sharp library/Swords/Data/axe=heavy
  library/Trees/Data/oak=green library/Trees/lib=common
  library/Water/Data/lake=blue library/Water/run=exe library/Sky.zip=packed
  game/Data/sword=sharp game/Data/armor=steel game/Data/axe=heavy game/lib=common
  game/game.ini=hard game/run=exe game/Saves/one=hero
  """

pub const tangled_report = """
  Scanned folder: 7 files, 32 B
  Clean game: 4 files, 16 B

  Installed mods, the earliest first:
    #  Mod     In place  Overwritten  Changed  Missing  Recognized by
    1  Armor          2            1        0        0  Data/armor
    2  Swords         2            0        0        0  Data/axe
    Where the files don't decide the order, it goes by name.

  Evidence for that order:
    Swords overwrote Armor in 1 file
        Data/sword

  Not called installed, since other mods have all of their files that were found:
    Trees

  No trace of these mods:
    Water

  Skipped in the library, since they aren't folders:
    Sky.zip

  Last layer, of unexplained changes: 2 files, 8 B
    Edited:
      game.ini
    Added:
      Saves/one
    Deleted:
      Movies/

  """

// Hud and Map are installed, Fog and Fog HD are alike, and Rain and Snow left no trace.
pub const assorted = """
  clean/game.ini=easy game/game.ini=easy game/hud.dll=hud game/map.dll=map game/fog.dds=fog
  library/Hud/hud.dll=hud library/Map/map.dll=map library/Rain/rain.dds=rain
  library/Snow/snow.dds=snow library/Fog/fog.dds=fog library/Fog_HD/fog.dds=fog
  library/notes.txt=mine
  """

// Grass is on another disk, and has a loader that Trees has too.
pub fn with_linked_grass(scene: fn()) {
  files = """
    clean/run=exe game/run=exe game/loader.dll=common game/Data/grass=green
    disk/grass-1.0/loader.dll=common disk/grass-1.0/Data/grass=green disk/grass-1.0/Data/weed=tall
    library/Trees/loader.dll=common library/Trees/Data/oak=green
    """

  with_files(files, () => {
    link("library/Grass", to: "../disk/grass-1.0")
    scene()
  })
}
