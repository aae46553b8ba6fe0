// Decides which of the library's mods were installed. Each mod is given as its whole tree.
import unicode
import ./layers { Entry, Tree }

pub type Verdict =
  | installed(own_file: Text)  // The game has this file, and only this mod can have put it there.
  | uncertain                  // The game has some of its files, but other mods have those too.
  | absent                     // The game has none of its files, or only ones that are no trace.
  | left_out                   // The player says that it isn't installed, whatever the game has.

// Where a mod may have been copied: whole onto the game's top, or with --anywhere, any of its
// folders onto any of the game's.
pub type Reach = at_top | anywhere

// Where a tree has to have a file, to have been able to put it in the game.
pub type Scope = same_folder | any_folder

// Case is ignored. It isn't enough to compare respelled paths, since of two names in a mod that
// differ only in case, just one may get the game's spelling.
pub spec fn Scope.compared(self, path: Str) -> [u8] {
  match self {
    :same_folder => unicode.folded(path)
    :any_folder => layers.name_of(unicode.folded(path))
  }
}

fn Scope.key(self, path: Str) -> Text {
  claim result == @compared(path)

  folded = unicode.fold_simple(path)
  match self {
    :same_folder => folded
    :any_folder => layers.split(folded).1
  }
}

// The tree has this entry, under the name that this path ends with.
pub spec fn holds(tree: Tree, path: Str, entry: Entry, scope: Scope) -> Bool {
  any spelling, found in tree {
    found == entry and scope.compared(spelling) == scope.compared(path)
  }
}

// Folders prove nothing. Nor does an empty file, which the game may have written, unless it blanks
// one of the clean game's.
fn can_be_trace(path: Str, entry: Entry, clean: Tree) -> Bool {
  match entry {
    :folder => false
    :link(_) => true
    :file(contents) =>
      contents.size > 0 or (clean.get(path) is some(:file(original)) and original.size > 0)
  }
}

spec fn is_merely_created(path: Text, entry: Entry, clean: Tree) -> Bool {
  entry is :file(contents)
    and contents.size == 0
    and not (clean.get(path) is some(:file(original)) and original.size > 0)
}

// The game has a file from this mod that neither the clean game nor any other mod has. Whatever the
// reach, another mod may be unpacked a level off, so its files count in any folder.
pub spec fn owns(
  library: [Tree],
  index: Int,
  path: Text,
  clean: Tree,
  game: Tree,
  reach: Reach,
) -> Bool {
  0 <= index < library.size
    and game.get(path) is some(entry)
    and entry is :file(_) | :link(_)
    and not is_merely_created(path, entry, clean)
    and match reach {
      :at_top => library[index].get(path) == entry and not holds(clean, path, entry, :same_folder)
      :anywhere => holds(library[index], path, entry, :any_folder)
        and not holds(clean, path, entry, :any_folder)
    }
    and every other in 0..library.size {
      other == index or not holds(library[other], path, entry, :any_folder)
    }
}

pub spec fn is_right(
  verdict: Verdict,
  library: [Tree],
  index: Int,
  clean: Tree,
  game: Tree,
  reach: Reach,
) -> Bool {
  if verdict is :installed(path) {
    owns(library, index, path, clean, game, reach)
  } else {
    every path: Text { not owns(library, index, path, clean, game, reach) }
  }
}

// A tree's entries, with the part of each path that's compared.
type Lookup = Set<(Text, Entry)>

spec fn is_lookup_of(lookup: Lookup, tree: Tree, scope: Scope) -> Bool {
  (every path, entry in tree {
    any key in lookup { key.0 == scope.compared(path) and key.1 == entry }
  })
    and every key in lookup {
      any path, entry in tree { key.0 == scope.compared(path) and key.1 == entry }
    }
}

fn lookup_of(tree: Tree, scope: Scope) -> Lookup {
  claim is_lookup_of(result, tree, scope)

  var lookup = Lookup()
  for path, entry in tree { lookup.add((scope.key(path), entry)) }
  lookup
}

proof fn lookup_finds(lookup: Lookup, tree: Tree, scope: Scope, path: Text, key: (Text, Entry)) {
  require is_lookup_of(lookup, tree, scope), key.0 == scope.compared(path)
  claim lookup.has(key) == holds(tree, path, key.1, scope)
}

// The positions of the mods that have each name and entry, in any folder.
type Holders = Map<(Text, Entry), List<Size>>

spec fn are_holders_of(holders: Holders, library: [Tree]) -> Bool {
  (every index, mod in library {
    every path, entry in mod {
      any key, mods in holders {
        key.0 == Scope.any_folder.compared(path) and key.1 == entry and mods.has(index)
      }
    }
  })
    and every key, mods in holders {
      every index in mods {
        index < library.size and any path, entry in library[index] {
          key.0 == Scope.any_folder.compared(path) and key.1 == entry
        }
      }
    }
}

fn find_holders(library: [Tree]) -> Holders {
  claim are_holders_of(result, library)

  var holders = Holders()
  for index, mod in library {
    for path, entry in mod {
      edit mods = holders.get_or_insert((Scope.any_folder.key(path), entry), [])
      if mods.last() != index { mods.push(index) }
    }
  }

  holders
}

// These three are all that the reach changes about which files are found.
table Reach.clean_scope(self) -> Scope {
  :at_top   => :same_folder
  :anywhere => :any_folder
}

// Whether a mod that has this name and entry in some folder can have put it at this path.
fn Reach.allows(self, mod: Tree, path: Text, entry: Entry) -> Bool {
  self is :anywhere or mod.get(path) == entry
}

// What a path in a mod has in common with each path in the game that it can have been copied to.
fn Reach.key(self, path: Str) -> Text {
  match self {
    :at_top => path
    :anywhere => Scope.any_folder.key(path)
  }
}

// What the game has of a mod. `own_files` has paths in the game.
pub data Traces { own_files: Set<Text> = Set(), only_shares: Bool = false }

// Returns each mod's traces.
pub fn find_traces(library: [Tree], clean: Tree, game: Tree, reach: Reach) -> List<Traces> {
  claim result.size == library.size
  claim every index, traces in result {
    every path: Text {
      traces.own_files.has(path) == owns(library, index, path, clean, game, reach)
    }
  }

  holders = find_holders(library)
  clean_scope = reach.clean_scope()
  in_clean = lookup_of(clean, clean_scope)

  var own_files = List.filled(library.size, Set<Text>()), shared_files = Lookup()
  for path, entry in game {
    invariant own_files.size == library.size and every index, paths in own_files {
      every each: Text {
        paths.has(each) == (not _rest.has(each) and owns(library, index, each, clean, game, reach))
      }
    }

    // Most of the game is just as it was, and needn't have its case folded.
    if clean.get(path) == entry or not can_be_trace(path, entry, clean) { continue }
    mods = holders.get((Scope.any_folder.key(path), entry)) else continue
    clean_key = (clean_scope.key(path), entry)
    proof lookup_finds(in_clean, clean, clean_scope, path, clean_key)
    if in_clean.has(clean_key) { continue }

    first = mods[0]
    if mods.any(mod => mod != first) {
      shared_files.add((reach.key(path), entry))
    } else if reach.allows(library[first], path, entry) {
      own_files[first].add(path)
    }
  }

  List.filled_by(library.size, index => Traces {
    own_files: own_files[index],
    only_shares: own_files[index].is_empty()
      and library[index].any((path, entry) => shared_files.has((reach.key(path), entry))),
  })
}

// At the top, a mod is recognized by the first of its own files in its layer. Anywhere, it's by the
// first path that the layer has in place, or by the first of them all if it has none in place.
pub fn Traces.verdict(self, layer: Tree, game: Tree, reach: Reach) -> Verdict {
  claim if result is :installed(path) { @own_files.has(path) } else { @own_files.is_empty() }

  paths = @own_files.keys()
  first = match reach {
    :at_top => paths.min_by(path => layer.position(path) else panic("it's the whole mod"))
    :anywhere => paths.min_by(path => (layer.get(path) != game.get(path), path[..]))
  }

  if first is some(path) { :installed(path) } else if @only_shares { :uncertain } else { :absent }
}
