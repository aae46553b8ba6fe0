// Matches names that differ only in case. On Windows, a mod's textures/ is copied into the game's
// Textures/, and mod authors rely on that.
part proofs/letter_case

import unicode
import ./layers { Entry, Tracked, Tree, fits_a_disk, folder_of, is_folder_prefix, name_of, split }

// The game's names, by their folder and their case-folded form.
pub type Spellings { pub readonly game: read Tree, names: Map<(Text, Text), Text> }
  claim every key, name in @names { unicode.folded(name) == key.1 and not name.bytes.has('/') }

pub fn Spellings.of(game: Tree) -> Spellings {
  claim identical(result.game, game)

  var names = Map<(Text, Text), Text>()
  for path, _ in game {
    (folder, name) = split(path)
    _ = names.get_or_insert((folder, unicode.fold_simple(name)), name)
  }

  Spellings { game, names }
}

fn Spellings.name_in_game(self, folder: Str, name: Str) -> Text {
  claim unicode.folded(result) == unicode.folded(name)
  claim name.bytes.has('/') or not result.bytes.has('/')
  claim every path, _ in @game { path != folder.bytes + name or result == name }

  if @game.has("{folder}{name}") { return name }
  @names.get((folder, unicode.fold_simple(name))) else name
}

// It has each of the original's files and links once, each of its folders, and nothing else, at
// paths that differ only in case. A path that the game has is as it was.
pub spec fn is_respelling(respelled: Tracked, original: Tree, game: Tree) -> Bool {
  (every path, entry in respelled.tree {
    is_respelled(respelled, path, entry, original) and every other, _ in respelled.tree {
      entry is :folder or other == path or respelled.origin(other) != respelled.origin(path)
    }
  })
    and every before, entry in original {
      any path, _ in respelled.tree { stands_for(respelled, path, before, entry, game) }
    }
}

pub spec fn is_respelled(respelled: Tracked, path: Text, entry: Entry, original: Tree) -> Bool {
  original.get(respelled.origin(path)) == entry
    and unicode.folded(respelled.origin(path)) == unicode.folded(path)
}

// One folder can stand for several.
pub spec fn stands_for(
  respelled: Tracked,
  path: Text,
  before: Text,
  entry: Entry,
  game: Tree,
) -> Bool {
  respelled.tree.get(path) == entry
    and unicode.folded(path) == unicode.folded(before)
    and (entry is :folder or respelled.origin(path) == before)
    and (path == before or not game.has(before))
}

// Only folders can share a path.
fn has_room(tree: Tree, path: Str, entry: Entry) -> Bool {
  not tree.has(path) or (entry is :folder and tree.get(path) is some(:folder))
}

// Returns the path that's nearest to the game's spelling and still has room for this entry of
// `mod`. Its folder has moved to `folder`.
fn Spellings.place_for(
  self,
  path: Text,
  entry: Entry,
  folder: Text,
  mod: Tree,
  taken: Tree,
) -> Text {
  proved require is_folder_prefix(folder)
    and unicode.folded(folder) == unicode.folded(folder_of(path))
  claim unicode.folded(result) == unicode.folded(path)
  claim result == path
    or (folder_of(result) == folder and has_room(taken, result, entry) and not @game.has(path))

  if @game.has(path) { return path }
  (old_folder, old_name) = split(path)
  name = @name_in_game(folder, old_name)
  proof { folded_join(old_folder, old_name) }

  if has_room(mod, "{old_folder}{name}", entry) and has_room(taken, "{folder}{name}", entry) {
    "{folder}{name}"
  } else if has_room(taken, "{folder}{old_name}", entry) {
    "{folder}{old_name}"
  } else {
    path
  }
}

// Puts the entry at this path too, unless it's there already.
fn add_entry(edit respelled: Tracked, path: Text, origin: Text, entry: Entry) {
  claim if (old respelled.tree).has(path) {
    identical(respelled, old respelled)
  } else {
    extends(respelled, old respelled, path, origin, entry)
  }

  if respelled.tree.has(path) { return }
  respelled.tree[path] = entry
  respelled.origins[path] = origin
}

// Returns the tree with its names spelled as the game spells them. Folders that then have the same
// path become one. Of two files that would, only one does, so that neither is lost.
pub fn Spellings.respell(self, tree: Tree) -> Tracked {
  proved require fits_a_disk(tree)
  claim is_respelling(result, tree, @game) and fits_a_disk(result.tree)

  // Each entry's old path is held for it until the end, in case there's no room at a better one.
  var respelled = Tracked { tree }, used = Set<Text>()
  var new_folders = Map<Text, Text>.of_pairs([("", "")])
  paths = tree.keys().sorted()
  for at, path in paths {
    invariant is_on_track(respelled, tree, @game, used, paths[..at])
    invariant every from, to in new_folders {
      unicode.folded(from) == unicode.folded(to) and has_folder(respelled.tree, to)
    }

    entry = tree[path]
    folder = new_folders[split(path).0]
    place = @place_for(path, entry, folder, tree, respelled.tree)

    spec before = respelled
    spec used_before = used
    add_entry(edit respelled, place, path, entry)
    used.add(place)
    used.extend(layers.folders_above(place))
    if entry is :folder { new_folders["{path}/"] = "{place}/" }

    proof {
      folded_join(path, "/")
      folded_join(place, "/")
      adding_stays_on_track(
        before,
        respelled,
        used_before,
        used,
        paths[..at],
        tree,
        @game,
        path,
        place,
      )
    }
  }

  spec whole = respelled
  respelled.tree.retain((path, _) => used.has(path))
  proof used_paths_suffice(whole, respelled, used, paths, tree, @game)
  respelled
}
