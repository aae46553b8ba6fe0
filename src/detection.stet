// Decides which of the library's mods were installed.
import unicode
import ./layers { Entry, Tree }

// `library_paths` says where an entry is in the mod's folder, if `tree` spells its path
// differently.
pub data Mod { name: Text, tree: Tree, library_paths: Map<Text, Text> = Map() }

pub type Verdict =
  | installed(own_file: Text)  // The game has this file, and only this mod can have put it there.
  | uncertain                  // The game has some of its files, but other mods have those too.
  | absent                     // The game has none of its files, or only those of the clean game.

// The tree has this entry at this path, whatever its case. It isn't enough to compare respelled
// paths, since of two names in a mod that differ only in case, just one gets the game's spelling.
pub spec fn holds(tree: Tree, path: Str, entry: Entry) -> Bool {
  any spelling, found in tree {
    found == entry and unicode.folded(spelling) == unicode.folded(path)
  }
}

// The game has a file from this mod that neither the clean game nor any other mod has.
pub spec fn owns(library: [Mod], index: Int, path: Text, clean: Tree, game: Tree) -> Bool {
  0 <= index < library.size
    and game.get(path) is some(entry)
    and entry is :file(_) | :link(_)
    and library[index].tree.get(path) == entry
    and not holds(clean, path, entry)
    and every other in 0..library.size {
      other == index or not holds(library[other].tree, path, entry)
    }
}

pub spec fn is_right(
  verdict: Verdict,
  library: [Mod],
  index: Int,
  clean: Tree,
  game: Tree,
) -> Bool {
  if verdict is :installed(path) {
    owns(library, index, path, clean, game)
  } else {
    every path: Text { not owns(library, index, path, clean, game) }
  }
}

// A tree's entries, with their paths case-folded.
type Lookup = Set<(Text, Entry)>

spec fn is_lookup_of(lookup: Lookup, tree: Tree) -> Bool {
  (every path, entry in tree {
    any key in lookup { key.0 == unicode.folded(path) and key.1 == entry }
  })
    and every key in lookup {
      any path, entry in tree { key.0 == unicode.folded(path) and key.1 == entry }
    }
}

fn lookup_of(tree: Tree) -> Lookup {
  claim is_lookup_of(result, tree)

  var lookup = Lookup()
  for path, entry in tree { lookup.add((unicode.fold_simple(path), entry)) }
  lookup
}

// What can have put a file in the game.
type Suppliers { library: [Mod], clean: read Tree, in_mods: List<Lookup>, in_clean: Lookup }
  claim is_lookup_of(@in_clean, @clean)
  claim @in_mods.size == @library.size
    and every index in 0..@library.size { is_lookup_of(@in_mods[index], @library[index].tree) }

fn Suppliers.judge(self, index: Size, game: Tree) -> Verdict {
  require index < @library.size
  claim is_right(result, @library, index, @clean, game)

  var verdict = Verdict.absent
  mod = @library[index]
  for path, entry in mod.tree {
    // Folders prove nothing.
    if entry is :folder or game.get(path) != entry { continue }
    key = (unicode.fold_simple(path), entry)
    prove @in_clean.has(key) == holds(@clean, path, entry)
    prove every other in 0..@library.size {
      @in_mods[other].has(key) == holds(@library[other].tree, path, entry)
    }

    if @in_clean.has(key) { continue }
    is_shared = any other in 0..@library.size { other != index and @in_mods[other].has(key) }
    if not is_shared { return :installed(path) }
    verdict = :uncertain
  }

  verdict
}

// Returns a verdict for each mod.
pub fn judge(library: [Mod], clean: Tree, game: Tree) -> List<Verdict> {
  claim result.size == library.size
  claim every index, verdict in result { is_right(verdict, library, index, clean, game) }

  in_mods = library.map(mod => lookup_of(mod.tree))
  suppliers = Suppliers { library, clean, in_mods, in_clean: lookup_of(clean) }
  List.filled_by(library.size, index => suppliers.judge(index, game))
}
