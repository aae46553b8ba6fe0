// Decides which of the library's mods were installed.
import unicode
import ./copies { Copies }
import ./layers { Entry, Tree }

// `library_paths` says where an entry is in the mod's folder, if `tree` has it at another path.
// That's so if it was respelled, or if `copies` took it elsewhere.
pub data Mod {
  name: Text,
  tree: Tree,
  library_paths: Map<Text, Text> = Map(),
  copies: Copies = copies.top_to_top(),
}

pub type Verdict =
  | installed(own_file: Text)  // The game has this file, and only this mod can have put it there.
  | uncertain                  // The game has some of its files, but other mods have those too.
  | absent                     // The game has none of its files, or only ones that are no trace.
  | left_out                   // The player says that it isn't installed, whatever the game has.

// Where a tree has to have a file, to have been able to put it in the game. The clean game is laid
// as it is. But a mod may be unpacked a level off, and the player can have copied any of its
// folders to any of the game's. With --anywhere, the clean game's files count in any folder too.
pub type Scope = same_folder | any_folder

// Case is ignored. It isn't enough to compare respelled paths, since of two names in a mod that
// differ only in case, just one may get the game's spelling.
pub spec fn Scope.compared(self, path: Str) -> [u8] {
  match self {
    :same_folder => unicode.folded(path)
    :any_folder => layers.name_of(unicode.folded(path))
  }
}

fn Scope.key(self, path: Str) -> Text {
  claim result == @compared(path)

  folded = unicode.fold_simple(path)
  match self {
    :same_folder => folded
    :any_folder => layers.split(folded).1
  }
}

// The tree has this entry, under the name that this path ends with.
pub spec fn holds(tree: Tree, path: Str, entry: Entry, scope: Scope) -> Bool {
  any spelling, found in tree {
    found == entry and scope.compared(spelling) == scope.compared(path)
  }
}

// Folders prove nothing. Nor does an empty file, which the game may have written, unless it blanks
// one of the clean game's.
fn can_be_trace(path: Str, entry: Entry, clean: Tree) -> Bool {
  match entry {
    :folder => false
    :link(_) => true
    :file(contents) =>
      contents.size > 0 or (clean.get(path) is some(:file(original)) and original.size > 0)
  }
}

spec fn is_merely_created(path: Text, entry: Entry, clean: Tree) -> Bool {
  entry is :file(contents)
    and contents.size == 0
    and not (clean.get(path) is some(:file(original)) and original.size > 0)
}

// The game has a file from this mod that neither the clean game nor any other mod has.
pub spec fn owns(library: [Mod], index: Int, path: Text, clean: Tree, game: Tree) -> Bool {
  0 <= index < library.size
    and game.get(path) is some(entry)
    and entry is :file(_) | :link(_)
    and not is_merely_created(path, entry, clean)
    and library[index].tree.get(path) == entry
    and not holds(clean, path, entry, :same_folder)
    and every other in 0..library.size {
      other == index or not holds(library[other].tree, path, entry, :any_folder)
    }
}

pub spec fn is_right(
  verdict: Verdict,
  library: [Mod],
  index: Int,
  clean: Tree,
  game: Tree,
) -> Bool {
  if verdict is :installed(path) {
    owns(library, index, path, clean, game)
  } else {
    every path: Text { not owns(library, index, path, clean, game) }
  }
}

// A tree's entries, with the part of each path that's compared.
type Lookup = Set<(Text, Entry)>

spec fn is_lookup_of(lookup: Lookup, tree: Tree, scope: Scope) -> Bool {
  (every path, entry in tree {
    any key in lookup { key.0 == scope.compared(path) and key.1 == entry }
  })
    and every key in lookup {
      any path, entry in tree { key.0 == scope.compared(path) and key.1 == entry }
    }
}

fn lookup_of(tree: Tree, scope: Scope) -> Lookup {
  claim is_lookup_of(result, tree, scope)

  var lookup = Lookup()
  for path, entry in tree { lookup.add((scope.key(path), entry)) }
  lookup
}

// What can have put a file in the game.
type Suppliers { library: [Mod], clean: read Tree, in_mods: List<Lookup>, in_clean: Lookup }
  claim is_lookup_of(@in_clean, @clean, :same_folder)
  claim @in_mods.size == @library.size and every index in 0..@library.size {
    is_lookup_of(@in_mods[index], @library[index].tree, :any_folder)
  }

fn Suppliers.judge(self, index: Size, game: Tree) -> Verdict {
  require index < @library.size
  claim is_right(result, @library, index, @clean, game)

  var verdict = Verdict.absent
  mod = @library[index]
  for path, entry in mod.tree {
    if game.get(path) != entry or not can_be_trace(path, entry, @clean) { continue }
    by_path = (Scope.same_folder.key(path), entry)
    by_name = (Scope.any_folder.key(path), entry)

    if @in_clean.has(by_path) { continue }
    is_shared = any other in 0..@library.size { other != index and @in_mods[other].has(by_name) }
    if not is_shared { return :installed(path) }
    verdict = :uncertain
  }

  verdict
}

// Returns a verdict for each mod.
pub fn judge(library: [Mod], clean: Tree, game: Tree) -> List<Verdict> {
  claim result.size == library.size
  claim every index, verdict in result { is_right(verdict, library, index, clean, game) }

  in_mods = library.map(mod => lookup_of(mod.tree, :any_folder))
  suppliers = Suppliers { library, clean, in_mods, in_clean: lookup_of(clean, :same_folder) }
  List.filled_by(library.size, index => suppliers.judge(index, game))
}

// The game has a file that this mod has in some folder, and that nothing else has in any.
pub spec fn owns_anywhere(library: [Mod], index: Int, path: Text, clean: Tree, game: Tree) -> Bool {
  0 <= index < library.size
    and game.get(path) is some(entry)
    and entry is :file(_) | :link(_)
    and not is_merely_created(path, entry, clean)
    and holds(library[index].tree, path, entry, :any_folder)
    and not holds(clean, path, entry, :any_folder)
    and every other in 0..library.size {
      other == index or not holds(library[other].tree, path, entry, :any_folder)
    }
}

pub spec fn is_right_anywhere(
  verdict: Verdict,
  library: [Mod],
  index: Int,
  clean: Tree,
  game: Tree,
) -> Bool {
  if verdict is :installed(path) {
    owns_anywhere(library, index, path, clean, game)
  } else {
    every path: Text { not owns_anywhere(library, index, path, clean, game) }
  }
}

// What the game has of a mod, in any of its folders. `own_files` has paths in the game.
pub data Traces { own_files: Set<Text> = Set(), shares_a_file: Bool = false }

// Returns the positions of the mods that have each name and entry.
fn find_holders(in_mods: [Lookup]) -> Map<(Text, Entry), List<Size>> {
  claim every key: (Text, Entry) {
    every index, lookup in in_mods {
      if lookup.has(key) { result.get(key) is some(mods) and mods.has(index) }
    }
  }

  claim every key, mods in result {
    every index in mods { index < in_mods.size and in_mods[index].has(key) }
  }

  var holders = Map<(Text, Entry), List<Size>>()
  for index, lookup in in_mods {
    for key in lookup { holders.get_or_insert(key, []).push(index) }
  }

  holders
}

proof fn lookup_finds(lookup: Lookup, tree: Tree, path: Text, key: (Text, Entry)) {
  require is_lookup_of(lookup, tree, :any_folder), key.0 == Scope.any_folder.compared(path)
  claim lookup.has(key) == holds(tree, path, key.1, :any_folder)
}

// Returns each mod's traces, wherever in the game they are.
pub fn find_traces(library: [Mod], clean: Tree, game: Tree) -> List<Traces> {
  claim result.size == library.size
  claim every index, traces in result {
    every path: Text {
      traces.own_files.has(path) == owns_anywhere(library, index, path, clean, game)
    }
  }

  in_mods = library.map(mod => lookup_of(mod.tree, :any_folder))
  in_clean = lookup_of(clean, :any_folder)
  holders = find_holders(in_mods)

  var own_files = List.filled(library.size, Set<Text>()), shared_files = Lookup()
  for path, entry in game {
    invariant own_files.size == library.size and every index, paths in own_files {
      every each: Text {
        paths.has(each)
          == (not _rest.has(each) and owns_anywhere(library, index, each, clean, game))
      }
    }

    if not can_be_trace(path, entry, clean) { continue }
    key = (Scope.any_folder.key(path), entry)
    proof lookup_finds(in_clean, clean, path, key)
    prove every index, mod in library {
      in_mods[index].has(key) == holds(mod.tree, path, entry, :any_folder)
    } by {
      lookup_finds(in_mods[index], mod.tree, path, key)
    }

    if in_clean.has(key) { continue }
    mods = holders.get(key) else continue
    first = mods[0]
    is_own = mods.all(mod => mod == first)
    prove every index in 0..library.size { mods.has(index) == in_mods[index].has(key) }
    prove if is_own { owns_anywhere(library, first, path, clean, game) }
    prove every index in 0..library.size {
      owns_anywhere(library, index, path, clean, game) == (is_own and index == first)
    }

    if is_own { own_files[first].add(path) } else { shared_files.add(key) }
  }

  List.filled_by(library.size, index => Traces {
    own_files: own_files[index],
    shares_a_file: in_mods[index].any(key => shared_files.has(key)),
  })
}

// An installed mod is recognized by the first of its own files that `layer` has in place, or by
// the first of them all if it has none in place.
pub fn Traces.verdict(self, layer: Tree, game: Tree) -> Verdict {
  claim if result is :installed(path) { @own_files.has(path) } else { @own_files.is_empty() }

  paths = @own_files.keys()
  if paths.min_by(path => (layer.get(path) != game.get(path), path[..])) is some(first) {
    :installed(first)
  } else if @shares_a_file {
    :uncertain
  } else {
    :absent
  }
}
