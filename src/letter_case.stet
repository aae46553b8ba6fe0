// Matches names that differ only in case. On Windows, a mod's textures/ is copied into the game's
// Textures/, and mod authors rely on that.
import unicode
import ./layers { Entry, Tree }

// Returns the folder, with its slash, and the last name: a/b/ and c for a/b/c.
fn split(path: Str) -> (Str, Str) {
  at = if path.find_last('/') is some(slash) { slash + 1 } else { 0 }
  (path[..at], path[at..])
}

// The game's names, by their folder and their case-folded form.
pub type Spellings { game: read Tree, names: Map<Text, Text> }

pub fn Spellings.of(game: Tree) -> Spellings {
  var names = Map<Text, Text>()
  for path, _ in game {
    (folder, name) = split(path)
    _ = names.get_or_insert("{folder}{unicode.fold_simple(name)}", name)
  }

  Spellings { game, names }
}

fn Spellings.name_in_game(self, folder: Str, name: Str) -> Text {
  if @game.has("{folder}{name}") { return name }
  @names.get("{folder}{unicode.fold_simple(name)}") else name
}

// `old_paths` has the path that each entry had before, by its new one, if the two differ.
pub data Respelled { tree: Tree, old_paths: Map<Text, Text> }

// Returns the tree with its names spelled as the game spells them. If it has two names that differ
// only in case, at most one gets the game's spelling, so no entry is lost.
pub fn Spellings.respell(self, tree: Tree) -> Respelled {
  var respelled = Respelled { tree: Map(), old_paths: Map() }
  var new_folders = Map<Text, Text>.of_pairs([("", "")])
  for path in tree.keys().sorted() {
    (old_folder, old_name) = split(path)
    folder = new_folders[old_folder]
    name = @name_in_game(folder, old_name)
    is_taken = tree.has("{old_folder}{name}") or respelled.tree.has("{folder}{name}")
    new_path = if is_taken { "{folder}{old_name}" } else { "{folder}{name}" }

    respelled.tree[new_path] = tree[path]
    if new_path != path { respelled.old_paths[new_path] = path }
    if tree[path] is :folder { new_folders["{path}/"] = "{new_path}/" }
  }

  respelled
}
