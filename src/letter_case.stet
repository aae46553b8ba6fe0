// Matches names that differ only in case. On Windows, a mod's textures/ is copied into the game's
// Textures/, and mod authors rely on that.
part proofs/letter_case

import unicode
import ./layers { Entry, Tree, fits_a_disk, folder_of, is_folder, name_of, split }

// The game's names, by their folder and their case-folded form.
pub type Spellings { pub readonly game: read Tree, names: Map<(Text, Text), Text> }
  claim every key, name in @names { unicode.folded(name) == key.1 and not name.bytes.has('/') }

pub fn Spellings.of(game: Tree) -> Spellings {
  claim identical(result.game, game)

  var names = Map<(Text, Text), Text>()
  for path, _ in game {
    (folder, name) = split(path)
    _ = names.get_or_insert((folder, unicode.fold_simple(name)), name)
  }

  Spellings { game, names }
}

fn Spellings.name_in_game(self, folder: Str, name: Str) -> Text {
  claim unicode.folded(result) == unicode.folded(name)
  claim name.bytes.has('/') or not result.bytes.has('/')
  claim every path, _ in @game { path != folder.bytes + name or result == name }

  if @game.has("{folder}{name}") { return name }
  @names.get((folder, unicode.fold_simple(name))) else name
}

// `old_paths` has the path that each entry had before, by its new one, if the two differ.
pub data Respelled { tree: Tree, old_paths: Map<Text, Text> }

pub spec fn Respelled.old_path(self, path: Text) -> Text { @old_paths.get(path) else path }

// It has each of the original's entries once and nothing else, at paths that differ only in case.
// A path that the game has is as it was.
pub spec fn Respelled.is_from(self, original: Tree, game: Tree) -> Bool {
  @is_part_of(original, game) and every before, _ in original {
    any path, _ in @tree { @old_path(path) == before }
  }
}

pub spec fn Respelled.is_part_of(self, original: Tree, game: Tree) -> Bool {
  every path, entry in @tree {
    original.get(@old_path(path)) == entry
      and unicode.folded(@old_path(path)) == unicode.folded(path)
      and (@old_path(path) == path or not game.has(@old_path(path)))
      and every other, _ in @tree { other == path or @old_path(other) != @old_path(path) }
  }
}

fn Respelled.add(edit self, path: Text, old_path: Text, entry: Entry) {
  proved require not @tree.has(path) and not @old_paths.has(path)
  claim @extends(old self, path, old_path, entry)

  @tree[path] = entry
  if path != old_path { @old_paths[path] = old_path }
}

// Returns the tree with its names spelled as the game spells them. If it has two names that differ
// only in case, at most one gets the game's spelling, so no entry is lost.
pub fn Spellings.respell(self, tree: Tree) -> Respelled {
  proved require fits_a_disk(@game)
  claim result.is_from(tree, @game) and fits_a_disk(result.tree)

  var respelled = Respelled { tree: Map(), old_paths: Map() }
  var new_folders = Map<Text, Text>.of_pairs([("", "")])
  paths = tree.keys().sorted()
  prove paths.all_distinct(path => path)
  prove every path: Text { paths.has(path) == tree.has(path) }
  for at, path in paths {
    invariant respelled.is_on_track(tree, @game)
    invariant every each, _ in respelled.tree { paths[..at].has(respelled.old_path(each)) }
    invariant every done in paths[..at] {
      any each, _ in respelled.tree { respelled.old_path(each) == done }
    }

    invariant every from, to in new_folders { respelled.moves_folder(from, to) }

    (old_folder, old_name) = split(path)
    folder = new_folders[old_folder]
    name = @name_in_game(folder, old_name)
    is_taken = tree.has("{old_folder}{name}") or respelled.tree.has("{folder}{name}")
    new_path = if is_taken { "{folder}{old_name}" } else { "{folder}{name}" }

    spec before = respelled
    prove not paths[..at].has(path)
    proof {
      path_parts(path)
      parts_of_joined(folder, old_name)
      parts_of_joined(folder, name)
      folded_join(old_folder, old_name)
      folded_join(folder, old_name)
      folded_join(folder, name)
      folder_is_alike(respelled, tree, @game, path, folder)
    }

    // The entry stays in its folder and takes no other's name, so nothing is at its new path.
    prove respelled.may_move(path, new_path, tree, @game)
    proof new_path_is_free(respelled, tree, @game, path, new_path)
    respelled.add(new_path, path, tree[path])
    proof adding_stays_on_track(before, respelled, tree, @game, path, new_path)
    if tree[path] is :folder { new_folders["{path}/"] = "{new_path}/" }
  }

  respelled
}
