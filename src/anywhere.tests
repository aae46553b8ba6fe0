// Compares --anywhere with a model that tries each of a mod's folders on each of the game's, and
// makes the whole layer every time. It writes a path as a list of names.
import random
import ./layers { Entry, Layer, Tree }
import ./planning
import ./samples { file }
import ./scanning { Scan, ScannedMod }
import ./surveying { Survey }

type Names = List<Text>
type Folder = Map<Names, Entry>

data Move { from: Names, to: Names }

fn is_in(path: Names, folder: Names) -> Bool {
  path.size > folder.size and path[..folder.size] == folder
}

fn same_name(a: Names, b: Names) -> Bool {
  a.last() is some(x) and b.last() is some(y) and x.equals_no_case_ascii(y)
}

fn as_tree(folder: Folder) -> Tree {
  Map.of_pairs(folder.map((path, entry) => (path.join("/"), entry)))
}

fn as_folder(tree: Tree) -> Folder {
  Map.of_pairs(tree.map((path, entry) => (path.split('/').map(name => "{name}"), entry)))
}

fn folders_of(top: Folder) -> List<Names> {
  ([Names()] + top.filter((_, entry) => entry is :folder).keys()).sorted_by(path => path.join("/"))
}

fn has_anywhere(top: Folder, path: Names, entry: Entry) -> Bool {
  top.any((each, found) => found == entry and same_name(each, path))
}

// The game's files that the mod has, and that can be a trace of it.
fn found_files(mod: Folder, clean: Folder, game: Folder) -> Folder {
  game.filter((path, entry) => {
    blanks = clean.get(path) is some(:file(original)) and original.size > 0
    entry is not :folder
      and (entry != file("") or blanks)
      and has_anywhere(mod, path, entry)
      and not has_anywhere(clean, path, entry)
  })
}

fn spelled_as_in(game: Folder, path: Names) -> Names {
  var done = Names()
  for name in path {
    asked = done + [name]
    alike = game.keys()
      .filter(each => each.size == asked.size and is_in(each, done) and same_name(each, asked))
    done = if game.has(asked) { asked } else { alike.first() else asked }
  }

  done
}

// Returns what one copy lays, once the copied folders inside it are taken out.
fn part_of(mod: Folder, move: Move, moves: [Move], game: Folder) -> Folder {
  var left = mod.filter((path, _) => is_in(path, move.from))
  for inner in moves {
    if not is_in(inner.from, move.from) { continue }
    left.retain((path, _) => path != inner.from and not is_in(path, inner.from))
    for depth in reverse 1..inner.from.size {
      above = copy inner.from[..depth]
      if not left.any((path, _) => is_in(path, above)) { left.swap_remove(above) }
    }
  }

  var part = Folder()
  for depth in 1..=move.to.size { part[copy move.to[..depth]] = :folder }
  for path, entry in left {
    part[spelled_as_in(game, move.to + path[move.from.size..])] = entry
  }

  part
}

fn layer_of(mod: Folder, moves: [Move], game: Folder) -> Folder {
  parts = moves.map(move => part_of(mod, move, moves, game))
  var layer = Folder()
  for part in parts {
    for path, entry in part {
      if not layer.has(path) or game.get(path) == entry { layer[path] = entry }
    }
  }

  layer.filter(
    (path, _) => not layer.any((above, entry) => entry is not :folder and is_in(path, above))
  )
}

fn in_place(layer: Folder, game: Folder) -> Set<Names> {
  Set.of(layer.filter((path, entry) => entry is not :folder and game.get(path) == entry).keys())
}

// Returns where the innermost copy that holds one of the mod's files lays it.
fn laid_at(path: Names, moves: [Move], game: Folder) -> Names? {
  move = try moves.filter(each => is_in(path, each.from)).max_by(each => each.from.size)
  spelled_as_in(game, move.to + path[move.from.size..])
}

// Whether one more copy moves a file that was laid at a path that the game has.
fn moves_from_game(mod: Folder, moves: [Move], next: Move, game: Folder) -> Bool {
  mod.any((path, entry) => {
    entry is not :folder
      and laid_at(path, moves, game) is some(before)
      and game.has(before)
      and laid_at(path, moves + [next], game) != before
  })
}

fn moves_of(mod: Folder, own: Set<Names>, clean: Folder, game: Folder) -> List<Move> {
  var moves = List<Move>()
  loop {
    before = in_place(layer_of(mod, moves, game), game)
    var qualified = List<(Move, Size)>()
    for from in folders_of(mod) {
      for to in folders_of(game) {
        if moves.any(move => move.from == from) { continue }
        if same_name(from, to) and moves_from_game(mod, moves, Move { from, to }, game) { continue }
        after = in_place(layer_of(mod, moves + [Move { from, to }], game), game)
        gain = after.difference(before).intersection(own).size
        if gain > 0 and after.has_all(before) { qualified.push((Move { from, to }, gain)) }
      }
    }

    unlike = qualified.filter(((move, _)) => not same_name(move.from, move.to))
    if not unlike.is_empty() { qualified = unlike }
    onto_clean = qualified.filter(((move, _)) => folders_of(clean).has(move.to))
    if not onto_clean.is_empty() { qualified = onto_clean }
    (next, _) = qualified.sorted_by(((_, gain)) => -gain).first() else return moves
    moves.push(next)
  }
}

// The names are few, so that they meet, and a can be a file or a folder.
const folder_names: List<Text> = ["a", "A", "a-2", "b"]
const file_names: List<Text> = ["a", "x", "X", "y", "z"]

fn draw(edit rng: random.Rng, names: [Text]) -> Text { names[rng.below(names.size)] }

// Puts an entry at a path, and replaces whatever is in its way.
fn put(edit top: Folder, path: Names, entry: Entry) {
  for depth in 1..path.size { top[copy path[..depth]] = :folder }
  if entry is not :folder { top.retain((each, _) => not is_in(each, path)) }
  top[path] = entry
}

fn scatter(edit rng: random.Rng, edit top: Folder, count: Size) {
  entries = [
    file("1"),
    file("1"),
    file("1"),
    file("2"),
    file("3"),
    file(""),
    Entry.link("a"),
    :folder,
  ]
  for _ in 0..count {
    folder = List.filled_by(rng.below(4), _ => draw(edit rng, folder_names))
    put(edit top, folder + [draw(edit rng, file_names)], entries[rng.below(entries.size)])
  }
}

data Modded { clean: Folder, game: Folder, mods: List<Folder> }

// The player copies any folders of the mods to any of the game's, and changes a few files.
fn play(edit rng: random.Rng) -> Modded {
  var clean = Folder(), mods = List.filled(2, Folder())
  scatter(edit rng, edit clean, 2)
  scatter(edit rng, edit mods[0], 9)
  scatter(edit rng, edit mods[1], 2)

  var game = clean
  for _ in 0..=rng.below(4) {
    mod = mods[if rng.below(5) == 0 { 1 } else { 0 }]
    from = rng.choice(folders_of(mod)) else panic("there's the top")
    to = List.filled_by(rng.below(3), _ => draw(edit rng, folder_names))
    is_windows = rng.below(4) > 0
    for path, entry in mod {
      if not is_in(path, from) or rng.below(8) == 0 { continue }
      asked = to + path[from.size..]
      put(edit game, if is_windows { spelled_as_in(game, asked) } else { asked }, entry)
    }
  }

  scatter(edit rng, edit game, 1)
  Modded { clean, game, mods }
}

fn Modded.survey(self) -> Survey {
  library =
    List.filled_by(@mods.size, index => ScannedMod { name: "{index}", tree: as_tree(@mods[index]) })
  Survey(Scan { game: as_tree(@game), clean: as_tree(@clean), library }, :anywhere)
}

// The model doesn't say which of two such files takes the game's spelling. letter_case.tests does.
fn has_twins(mod: Folder) -> Bool {
  tree = as_tree(mod)
  tree.any((path, entry) => {
    entry is not :folder
      and tree.any((other, _) => other != path and other.equals_no_case_ascii(path))
  })
}

fn slashed(folder: Names) -> Text { folder.map(name => "{name}/").join("") }

test "the verdicts, the copies and the layers agree with trying every copy" (seed: u64) {
  set_time_limit(120s)
  var rng = random.new(seed)
  modded = play(edit rng)
  survey = modded.survey()
  plan = planning.make_plan(survey)
  (clean, game) = (as_folder(survey.clean.tree), modded.game)
  left_out = rng.below(modded.mods.size)
  without_one = planning.make_plan(survey, Set.of(["{left_out}"]))
  for index, mod in modded.mods {
    found = found_files(mod, clean, game)
    own = Set.of(
      found.filter((path, entry) => not has_anywhere(modded.mods[1 - index], path, entry)).keys()
    )
    expect plan.order.has(index) == not own.is_empty()
    expect without_one.order.has(index) == (index != left_out and not own.is_empty())
    expect (plan.verdicts[index] is :absent) == found.is_empty()
    if has_twins(mod) { continue }

    moves = moves_of(mod, own, clean, game)
    layer = layer_of(mod, moves, game)
    expect survey.library[index].copies.map((from, to) => "{from}>{to}")
      == moves.map(move => "{slashed(move.from)}>{slashed(move.to)}")
    expect survey.library[index].layer.tree == as_tree(layer)
    if in_place(layer, game).intersection(own).keys().map(path => path.join("/")).min()
        is some(first) {
      expect plan.verdicts[index] == :installed(first)
    }
  }
}

test "the layers give the game back, and all that's in a mod's can be found to be saved" (
  seed: u64,
) {
  var rng = random.new(seed)
  modded = play(edit rng)
  survey = modded.survey()
  plan = planning.make_plan(survey)
  mods = plan.order.map(index => Layer { entries: survey.library[index].layer.tree })
  expect layers.flatten([Layer { entries: survey.clean.tree }] + mods + [plan.personal])
    == as_tree(modded.game)

  for index, mod in survey.library {
    paths = mod.layer.tree.keys()
    for at, path in paths {
      expect layers.folders_above(path).all(above => paths[..at].has(above))
      holder = if mod.layer.origins.get(path) is some(source) {
        as_tree(modded.mods[index]).get(source)
      } else {
        survey.game.get(path)
      }

      expect holder == mod.layer.tree[path]
    }
  }
}

// The clean game has the first three of these, and the player makes the others.
table Place | path: Str {
  top       | ""
  base      | "Data/"
  engine    | "Engine/"
  added     | "Mods/"
  deep      | "Data/More/"
}

const stock = "Data/game=0 Engine/core=0"

fn survey_of(game: Str, mod: Str) -> Survey {
  samples.survey(stock, "{stock} {game}", [mod], :anywhere)
}

test "wherever each of a mod's folders was copied, nothing is put down to the player" (
  folders: [(Place, [Bool; 3]); 4],
) {
  var mod = "", game = ""
  for at, (place, nestings) in folders {
    for n, is_nested in nestings[..1 + at % 3] {
      listed = "d{at}/{if is_nested { "inner/" } else { "" }}f{at}-{n}=1"
      mod.add(" {listed}")
      game.add(" {place.path}{listed}")
    }
  }

  expect planning.make_plan(survey_of(game, mod)).personal == Layer { entries: Map() }
}

type Fate = kept | edited | deleted

test "a mod's folder stays where the game has any of its paths, whatever is in a backup" (
  folders: [(Place, [Fate; 2]); 3],
) {
  // Its top has more files than any backup.
  var mod = List.filled_by(7, n => "top{n}=1").join(" ")
  var game = List.filled_by(7, n => "Data/top{n}=1").join(" ")
  for at, (backup, fates) in folders {
    for n, fate in fates {
      path = "d{at}/f{at}-{n}"
      mod.add(" {path}=1")
      game.add(" {if backup is :base { "Backup/" } else { backup.path }}{path}=1")
      if fate is not :deleted { game.add(" Data/{path}={if fate is :kept { 1 } else { 9 }}") }
    }
  }

  layer = survey_of(game, mod).library[0].layer.tree
  for at, (_, fates) in folders {
    expect layer.has("Data/d{at}") == fates.any(fate => fate is not :deleted)
  }
}
