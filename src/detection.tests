import ./samples { Sketch, Spot, tree }

fn judge(library: [Tree], clean: Tree, game: Tree, reach: Reach) -> List<Verdict> {
  traces = find_traces(library, clean, game, reach)
  List.filled_by(library.size, index => traces[index].verdict(library[index], game))
}

fn verdicts(clean: Str, game: Str, mods: [Str], reach: Reach = :at_top) -> List<Verdict> {
  judge(mods.map(tree), tree(clean), tree(game), reach)
}

test "one file of its own shows that a mod was installed" {
  expect verdicts("a=0", "a=1", ["a=1 b=1", "a=2"]) == [:installed("a"), :absent]
  expect verdicts("", "start>a", ["start>a", "start>b"]) == [:installed("start"), :absent]
}

test "a shared file shows nothing" {
  expect verdicts("", "lib=1 a=1", ["lib=1 a=1", "lib=1 b=1"]) == [:installed("a"), :uncertain]
  expect verdicts("", "lib=1", ["lib=1", "lib=1 b=1"]) == [:uncertain, :uncertain]
  expect verdicts("", "a=1", ["a=1", "a=1"]) == [:uncertain, :uncertain]
}

test "the same bytes under another name aren't shared, nor the clean game's in another folder" {
  expect verdicts("", "a=1", ["a=1", "b=1"]) == [:installed("a"), :absent]
  expect verdicts("d/a=1", "d/a=1 a=1", ["a=1"]) == [:installed("a")]
}

test "the clean game's files and folders show nothing" {
  expect verdicts("a=0", "a=0 d/", ["a=0", "d/", "d/b=1", ""])
    == [:absent, :absent, :absent, :absent]
}

test "an empty file shows a mod only where it blanks a clean file" {
  expect verdicts("a=0", "a=", ["a="]) == [:installed("a")]
  expect verdicts("a=0", "a=", ["a=", "d/a="]) == [:uncertain, :absent]
  expect verdicts(each("", "a=", "a/b=0", "a>b", "d/a=0"), "a=", ["a="]) == [:absent]
  expect verdicts("", "a= b=1", ["a= b=1", "a="]) == [:installed("b"), :absent]
}

test "a file is still shared if the other mod was unpacked a level off" {
  trees = "Trees-1.0/loader.dll=1 Trees-1.0/Data/oak=2"
  expect verdicts("", "loader.dll=1 Data/oak=2", ["loader.dll=1 Data/cheat=3", trees])
    == [:uncertain, :absent]
}

table Folder | prefix: Str {
  top        | ""
  c          | "c/"
  wrapper    | "v1/"
  nested     | "v1/c/"
}

fn below(folder: Folder, files: Tree) -> Tree {
  var moved = tree(folder.prefix.trim_suffix("/"))
  for path, entry in files { moved["{folder.prefix}{path}"] = entry }
  moved
}

// The library has the files in one folder of the mod, and the player may have copied them from
// there to any folder of the game.
data Download { files: Sketch, unpacked_in: Folder, copied_to: Folder? }

test "a mod that was never copied isn't called installed" (clean: Sketch, mods: List<Download>) {
  library = mods.map(mod => below(mod.unpacked_in, mod.files.tree()))
  var game = clean.tree()
  for mod in mods {
    if mod.copied_to is some(folder) {
      layers.Layer { entries: below(folder, mod.files.tree()) }.lay_over(edit game)
    }
  }

  for reach in Reach.all {
    found = judge(library, clean.tree(), game, reach)
    for index, mod in mods {
      expect mod.copied_to is not none or found[index] is not :installed(_)
    }
  }
}

test "a game that only wrote empty files, and blanked none, has no trace of any mod" (
  clean: Sketch,
  written: List<Spot>,
  mods: List<Sketch>,
) {
  var game = clean.tree()
  for spot in written {
    if clean.tree().get(spot.path) is not some(:file(_)) {
      layers.Layer { entries: tree("{spot.path}=") }.lay_over(edit game)
    }
  }

  library = mods.map(mod => mod.tree())
  for reach in Reach.all {
    expect judge(library, clean.tree(), game, reach).all(verdict => verdict is :absent)
    expect find_traces(library, clean.tree(), game, reach).all(traces => traces == Traces {})
  }
}

test "anywhere, a file is a mod's own in any folder and any case, but under its name" {
  expect verdicts("", "Data/a=1", ["v2/A=1 v3/a=1", "b=1", "a=2"], :anywhere)
    == [:installed("Data/a"), :absent, :absent]
  expect verdicts("", "d/start>a", ["start>a", "start>b"], :anywhere)
    == [:installed("d/start"), :absent]
}

test "anywhere, a mod whose found files are all in other mods too is only sharing" {
  expect verdicts("", "d/lib=1 d/a=1", ["x/LIB=1 a=1", "lib=1 b=1", "b=1"], :anywhere)
    == [:installed("d/a"), :uncertain, :absent]
}

test "anywhere, a file that the clean game has in any folder is no trace" {
  expect verdicts("d/A=1", each("d/A=1 a=1", "a=1"), ["a=1"], :anywhere) == [:absent]
  expect verdicts("d/a=1", "a=1", ["a=1", "a=1"], :anywhere) == [:absent, :absent]
}

test "anywhere, an empty file shows a mod only where it blanks a clean file" {
  expect verdicts("d/a=0", "a= d/a=", ["a="], :anywhere) == [:installed("d/a")]
  expect verdicts("d/a=0", "d/a=", ["a=", "e/a="], :anywhere) == [:uncertain, :uncertain]
  expect verdicts("d/a=0", "a= d/a=0", ["a="], :anywhere) == [:absent]
}

test "anywhere, a mod is recognized by its first own file in place" {
  traces = Traces { own_files: Set.of(["d", "c", "a", "b"]) }
  game = tree("a=1 b=1 c=1 d=1")
  expect traces.verdict(tree("d=1 c=1 b=2"), game) == :installed("c")
  expect traces.verdict(Map(), game) == :installed("a")
}

test "at the top, a mod is recognized by the first own file in its layer" {
  expect verdicts("", "a=1 b=1 c=1", ["d=1 b=1 c=1 a=1"]) == [:installed("b")]
}
