// Decides which of the library's mods were installed.
import ./layers { Entry, Tree }

// `library_paths` says where an entry is in the mod's folder, if `tree` spells its path
// differently.
pub data Mod { name: Text, tree: Tree, library_paths: Map<Text, Text> = Map() }

pub type Verdict =
  | installed(own_file: Text)  // The game has this file, and only this mod can have put it there.
  | uncertain                  // The game has some of its files, but other mods have those too.
  | absent                     // The game has none of its files, or only those of the clean game.

// Whether the game has this entry of a mod, and didn't have it to begin with. Folders prove
// nothing.
pub fn is_trace(path: Str, entry: Entry, clean: Tree, game: Tree) -> Bool {
  entry is not :folder and game.get(path) == entry and clean.get(path) != entry
}

fn is_shared(library: [Mod], index: Size, path: Str, entry: Entry) -> Bool {
  any other in 0..library.size { other != index and library[other].tree.get(path) == entry }
}

// The game has a file from this mod that neither the clean game nor any other mod has.
pub spec fn owns(library: [Mod], index: Int, path: Text, clean: Tree, game: Tree) -> Bool {
  0 <= index < library.size
    and game.get(path) is some(:file(_) | :link(_))
    and library[index].tree.get(path) == game.get(path)
    and clean.get(path) != game.get(path)
    and every other in 0..library.size {
      other == index or library[other].tree.get(path) != game.get(path)
    }
}

pub fn judge(library: [Mod], index: Size, clean: Tree, game: Tree) -> Verdict {
  require index < library.size
  claim if result is :installed(path) {
    owns(library, index, path, clean, game)
  } else {
    every path: Text { not owns(library, index, path, clean, game) }
  }

  var verdict = Verdict.absent
  mod = library[index]
  for path, entry in mod.tree {
    invariant every seen: Text {
      _rest.has(seen) or not owns(library, index, seen, clean, game)
    }

    if not is_trace(path, entry, clean, game) { continue }
    if not is_shared(library, index, path, entry) { return :installed(path) }
    verdict = :uncertain
  }

  verdict
}
