import ./samples { tree }

fn respell(game: Str, mod: Str) -> Tracked {
  game_tree = tree(game)
  Spellings.of(game_tree).respell(tree(mod))
}

test "names take the game's spelling, as far down as the game has them" {
  found = respell("Data/Épée=0", "data/éPÉE=1 data/New/File=1")
  expect found.tree == tree("Data/Épée=1 Data/New/File=1")
  expect found.origins.get("Data/New/File") == "data/New/File"
}

test "a name that the game has exactly is kept" {
  expect respell("Data/a=0 data/b=0", "data/A=1") == Tracked { tree: tree("data/A=1") }
}

test "two names that differ only in case stay apart" {
  expect respell("ab=0", "AB=1 ab=2").tree == tree("AB=1 ab=2")
  expect respell("ab=0", "AB=1 Ab=2").tree == tree("ab=1 Ab=2")
}

test "folders become one, but for the files that would then clash" {
  expect respell("Ab/c=0", "AB/c=1 ab/d=2 aB/").tree == tree("Ab/c=1 Ab/d=2")
  expect respell("Ab/c=0", "Ab/c=1 ab/c=2 ab/d=3").tree == tree("Ab/c=1 ab/c=2 Ab/d=3")
  expect respell("Ab/c=0", "Ab=1 ab/c=2").tree == tree("Ab=1 ab/c=2")
  expect respell("Ab/c=0", "ab/C=1 ab/c=2").tree == tree("Ab/C=1 Ab/c=2")
}

test "folders stay apart if the game has both, or neither" {
  expect respell(each("Ab/ ab/", ""), "Ab/c=1 ab/d=2").tree == tree("Ab/c=1 ab/d=2")
}

table Spelling | text: Str {
  lower        | "ab"
  upper        | "AB"
  mixed        | "Ab"
}

fn listing(files: [(Spelling, Spelling)]) -> Text {
  List.filled_by(files.size, at => "{files[at].0.text}/{files[at].1.text}={at}").join(" ")
}

test "no entry is lost, and only case changes" (
  game: List<(Spelling, Spelling)>,
  mod: List<(Spelling, Spelling)>,
) {
  found = respell(listing(game), listing(mod))
  before = found.tree.map((path, entry) => (found.origins.get(path) else path, entry))
  original = tree(listing(mod))
  kept = Map.of(before, ((path, entry)) => ("{path}", entry))
  expect kept.size == before.size and kept.all((path, entry) => original.get(path) == entry)
  for path, entry in original {
    is_merged = entry is :folder and kept.any((each, _) => each.equals_no_case_ascii(path))
    expect kept.has(path) or is_merged
  }

  expect found.origins.all((path, origin) => path.equals_no_case_ascii(origin))
  expect layers.is_well_formed(found.tree)
}

test "a mod with one spelling of each name gets the game's" (
  in_game: (Spelling, Spelling),
  in_mod: (Spelling, Spelling),
) {
  expect respell(listing([in_game]), listing([in_mod])).tree == tree(listing([in_game]))
}

// Copies a file in as Windows does, where a name that's already there keeps its spelling.
fn copy_in(edit game: Tree, path: Str, entry: Entry) {
  var place = ""
  for name in path.split('/') {
    if not place.is_empty() { game[place] = :folder }
    asked = if place.is_empty() { "{name}" } else { "{place}/{name}" }
    place = game.keys().first_where(each => each.equals_no_case_ascii(asked)) else asked
  }

  game[place] = entry
}

// Each file has a name of its own, so that none replaces another.
fn numbered(folders: [(Spelling, Spelling)]) -> Tree {
  tree(
    List
      .filled_by(folders.size, at => "{folders[at].0.text}/{folders[at].1.text}/f{at}=1")
      .join(" ")
  )
}

test "a mod that Windows copied in is found whole, however it spells its folders" (
  before: List<(Spelling, Spelling)>,
  folders: List<(Spelling, Spelling)>,
) {
  mod = numbered(folders)
  var game = Map<Text, Entry>()
  for files in [numbered(before), mod] {
    for path, entry in files {
      if entry is not :folder { copy_in(edit game, path, entry) }
    }
  }

  found = Spellings.of(game).respell(mod).tree
  expect found.all((path, entry) => game.get(path) == entry)
  expect found.count((_, entry) => entry is not :folder) == folders.size
}
