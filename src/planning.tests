import ./layers { Tree }
import ./samples { Sketch, survey, tree }
import ./scanning { Scan, ScannedMod }

test "mods, their order and the player's changes are told apart" {
  plan = make_plan(
    survey(clean: "sword=0 ini=0 intro=0", game: "sword=1 one=1 two=2 ini=9 saves/a=9", mods: [
      "sword=1 one=1", "sword=3 three=3", "sword=2 two=2",
    ])
  )

  expect plan.order == [2, 0] and plan.contradictions.is_empty()
  expect plan.personal == Layer { entries: tree("ini=9 saves/a=9"), deleted: Set.of(["intro"]) }
}

test "the last layer has the files of an overruled overwrite" {
  plan = make_plan(survey("", "a=1 b=1 c=2", ["a=1 b=1 c=1", "a=2 b=2 c=2"]))
  expect plan.order == [1, 0] and plan.contradictions.size == 1
  expect plan.personal == Layer { entries: tree("c=2") }
}

test "deleting a folder doesn't overrule a file that's there" {
  plan = make_plan(survey("", "f=2 x=1 y=2", ["d/a=2 d/b=2 f=2 y=2", "d=1 f=1 x=1"]))
  expect plan.order == [1, 0] and plan.contradictions.is_empty()
  expect plan.personal == Layer { entries: Map(), deleted: Set.of(["d", "d/a", "d/b"]) }
}

test "a missing file settles the order if a mod's file can have replaced its folder" {
  plan = make_plan(survey("", "d/b=0 x=1 y=2", ["d/b=0", "d=1 x=1", "d/a=2 y=2"]))
  expect plan.order == [2, 1, 0] and plan.personal == Layer { entries: Map() }
}

test "the last layer has files that only uncertain mods explain" {
  plan = make_plan(survey("", "a=1", ["a=1", "a=1 b=1"]))
  expect plan.order.is_empty() and plan.personal == Layer { entries: tree("a=1") }
}

// In these surveys, a mod's listing is also its name.
test "the files of a mod that's left out are the player's, and it lacks none" {
  stray = "licence=1 city=1 tower=1"
  plan = make_plan(survey("city=0", "city=0 licence=1 hud=2", [stray, "hud=2"]), Set.of([stray]))
  expect plan.verdicts == [:left_out, :installed("hud")] and plan.order == [1]
  expect plan.personal == Layer { entries: tree("licence=1") }
}

test "a mod that's left out makes no overwrite and no contradiction" {
  found = survey("", "a=1 b=2", ["a=1 b=1", "a=2 b=2"])
  expect make_plan(found).contradictions.size == 1
  plan = make_plan(found, Set.of(["a=2 b=2"]))
  expect plan.order == [0] and plan.overwrites.is_empty() and plan.contradictions.is_empty()
  expect plan.personal == Layer { entries: tree("b=2") }
}

test "leaving a mod out doesn't make the files that it shares another's own" {
  (game, reach) = each(("a=1", detection.Reach.at_top), ("Data/a=1", :anywhere))
  found = survey("", game, ["a=1", "a=1 b=1"], reach)
  expect make_plan(found, Set.of(["a=1 b=1"])).verdicts == [:uncertain, :left_out]
}

test "an installed mod still explains a file that it shares with one that's left out" {
  plan = make_plan(survey("", "a=1 own=2", ["a=1", "a=1 own=2"]), Set.of(["a=1"]))
  expect plan.order == [1] and plan.personal == Layer { entries: Map() }
}

test "a mod is recognized whatever the case of its names" {
  plan = make_plan(survey("Data/Sword=0", "Data/Sword=1", ["data/sword=1"]))
  expect plan.order == [0] and plan.personal == Layer { entries: Map() }
}

test "a mod that blanks a clean file in another case is recognized" {
  expect make_plan(survey("Movies/Intro=0", "movies/intro=", ["MOVIES/intro="])).order == [0]
}

test "an installed mod's empty files are laid, and count for the order" {
  plan = make_plan(survey("", "log= one=1 two=2", ["log= one=1", "log=2 two=2"]))
  expect plan.order == [1, 0] and plan.personal == Layer { entries: Map() }
}

test "a change of case doesn't make a file a mod's own" {
  expect make_plan(survey("", "Lib=1", ["Lib=1", "lib=1"])).verdicts == [:uncertain, :uncertain]
  expect make_plan(survey("Run=0", "run=0", ["Run=0"])).verdicts == [:absent]
}

test "a folder that another mod or the clean game spells in two ways doesn't make a file a mod's own" {
  both = "Textures/a=1 textures/b=2"
  game = "Textures/a=1 Textures/b=2"
  mod = each("textures/b=2", "Textures/b=2", "TEXTURES/B=2")
  expect make_plan(survey("", game, [both, mod])).verdicts == [:installed("Textures/a"), :uncertain]
  expect make_plan(survey(both, game, [mod])).verdicts == [:absent]
}

test "a mod that spells a folder in two ways is found in both" {
  mod = "Textures/a=1 textures/b=1"
  expect make_plan(survey("Textures/a=0", "Textures/a=9 Textures/b=1", [mod])).order == [0]

  game = "Textures/a=1 Textures/b=1 own=2"
  plan = make_plan(survey("", game, [mod, "Textures/b=2 own=2"]))
  expect plan.order == [1, 0] and plan.personal == Layer { entries: Map() }
}

test "the layers reproduce any game" (clean: Sketch, game: Sketch, sketches: List<Sketch>) {
  library = sketches.map(sketch => ScannedMod { name: "", tree: sketch.tree() })
  plan = make_plan(Survey(Scan { game: game.tree(), clean: clean.tree(), library }, :at_top))
  mods = plan.order.map(index => Layer { entries: library[index].tree })
  expect layers.flatten([Layer { entries: clean.tree() }] + mods + [plan.personal]) == game.tree()
}

// Each mod gets a file of its own, so that it's recognized, and a random turn to be installed.
test "a game that only had mods copied over it needs no last layer" (sketches: List<(Sketch, u8)>) {
  library = List.filled_by(sketches.size, index => {
    var entries = sketches[index].0.tree()
    entries["readme{index}"] = samples.file("read me")
    ScannedMod { name: "", tree: entries }
  })

  turns = List<Size>.filled_by(library.size, index => index).sorted_by(index => sketches[index].1)
  game = layers.flatten(turns.map(index => Layer { entries: library[index].tree }))
  plan = make_plan(Survey(Scan { game, clean: Map(), library }, :at_top))
  expect plan.order.sorted() == turns.sorted() and plan.contradictions.is_empty()
  expect plan.personal == Layer { entries: Map() }
}

// A sketch's paths have only these letters, and each folder that's scanned has its own case for
// them.
data Casing { is_upper: [Bool; 3] }

fn Casing.spell(self, original: Tree) -> Tree {
  Map.of_pairs(original.map((path, entry) => {
    var spelled = "{path}"
    for at, letter in ["a", "b", "c"] {
      if @is_upper[at] { spelled = spelled.replace(letter, letter.upper_ascii()) }
    }

    (spelled, entry)
  }))
}

test "case alone is no change, and without its mods the game has each clean file" (
  clean: Sketch,
  clean_casing: Casing,
  game_casing: Casing,
  mods: List<(Sketch, Casing)>,
) {
  var game = clean.tree(), library = List<ScannedMod>()
  for index, (sketch, casing) in mods {
    var entries = sketch.tree()
    entries["own{index}"] = samples.file("1")
    Layer { entries }.lay_over(edit game)
    library.push(ScannedMod { name: "", tree: casing.spell(entries) })
  }

  scan = Scan { game: game_casing.spell(game), clean: clean_casing.spell(clean.tree()), library }
  found = Survey(scan, :at_top)
  plan = make_plan(found)
  expect plan.personal == Layer { entries: Map() }

  without_mods = plan.personal.laid_over(found.modded([]))
  expect without_mods.size == clean.tree().size
  expect Map.of_pairs(without_mods.map((path, entry) => (path.lower_ascii(), entry)))
    == clean.tree()
}
