import ./samples { Sketch, tree }

fn verdicts(clean: Str, game: Str, mods: [Str]) -> List<Verdict> {
  library = mods.map(listing => Mod { name: listing, tree: tree(listing) })
  judge(library, tree(clean), tree(game))
}

test "one file of its own shows that a mod was installed" {
  expect verdicts("a=0", "a=1", ["a=1 b=1", "a=2"]) == [:installed("a"), :absent]
  expect verdicts("", "start>a", ["start>a", "start>b"]) == [:installed("start"), :absent]
}

test "a shared file shows nothing" {
  expect verdicts("", "lib=1 a=1", ["lib=1 a=1", "lib=1 b=1"]) == [:installed("a"), :uncertain]
  expect verdicts("", "lib=1", ["lib=1", "lib=1 b=1"]) == [:uncertain, :uncertain]
  expect verdicts("", "a=1", ["a=1", "a=1"]) == [:uncertain, :uncertain]
}

test "the same bytes at another path aren't shared" {
  expect verdicts("", "a=1", ["a=1", "b=1"]) == [:installed("a"), :absent]
}

test "the clean game's files and folders show nothing" {
  expect verdicts("a=0", "a=0 d/", ["a=0", "d/", "d/b=1", ""])
    == [:absent, :absent, :absent, :absent]
}

test "a mod that was never copied isn't called installed" (
  clean: Sketch,
  sketches: List<(Sketch, Bool)>,
) {
  library = sketches.map(((sketch, _)) => Mod { name: "", tree: sketch.tree() })
  var game = clean.tree()
  for index, (_, is_copied) in sketches {
    if is_copied {
      layers.Layer { entries: library[index].tree }.lay_over(edit game)
    }
  }

  found = judge(library, clean.tree(), game)
  for index, (_, is_copied) in sketches { expect is_copied or found[index] is not :installed(_) }
}

test "a file is still shared if the other mod was unpacked a level off" {
  trees = "Trees-1.0/loader.dll=1 Trees-1.0/Data/oak=2"
  expect verdicts("", "loader.dll=1 Data/oak=2", ["loader.dll=1 Data/cheat=3", trees])
    == [:uncertain, :absent]
}
