// Decides which of the library's mods were installed. Each mod is given as its whole tree.
import unicode
import ./layers { Entry, Tree }

pub type Verdict =
  | installed(own_file: Text)  // The game has this file, and only this mod can have put it there.
  | uncertain                  // The game has some of its files, but other mods have those too.
  | absent                     // The game has none of its files, or only ones that are no trace.
  | left_out                   // The player says that it isn't installed, whatever the game has.

// Where a mod may have been copied: whole onto the game's top, or with --anywhere, any of its
// folders onto any of the game's.
pub type Reach = at_top | anywhere

// Where a tree has to have a file, to have been able to put it in the game.
pub type Scope = same_folder | any_folder

// Case is ignored. It isn't enough to compare respelled paths, since of two names in a mod that
// differ only in case, just one may get the game's spelling.
pub spec fn Scope.compared(self, path: Str) -> [u8] {
  match self {
    :same_folder => unicode.folded(path)
    :any_folder => layers.name_of(unicode.folded(path))
  }
}

fn Scope.key(self, path: Str) -> Text {
  claim result == @compared(path)

  folded = unicode.fold_simple(path)
  match self {
    :same_folder => folded
    :any_folder => layers.split(folded).1
  }
}

// The tree has this entry, under the name that this path ends with.
pub spec fn holds(tree: Tree, path: Str, entry: Entry, scope: Scope) -> Bool {
  any spelling, found in tree {
    found == entry and scope.compared(spelling) == scope.compared(path)
  }
}

// Folders prove nothing. Nor does an empty file, which the game may have written, unless it blanks
// one of the clean game's.
fn can_be_trace(path: Str, entry: Entry, clean: Tree) -> Bool {
  match entry {
    :folder => false
    :link(_) => true
    :file(contents) =>
      contents.size > 0 or (clean.get(path) is some(:file(original)) and original.size > 0)
  }
}

spec fn is_merely_created(path: Text, entry: Entry, clean: Tree) -> Bool {
  entry is :file(contents)
    and contents.size == 0
    and not (clean.get(path) is some(:file(original)) and original.size > 0)
}

// The game has a file from this mod that neither the clean game nor any other mod has. Whatever the
// reach, another mod may be unpacked a level off, so its files count in any folder.
pub spec fn owns(
  library: [Tree],
  index: Int,
  path: Text,
  clean: Tree,
  game: Tree,
  reach: Reach,
) -> Bool {
  0 <= index < library.size
    and game.get(path) is some(entry)
    and entry is :file(_) | :link(_)
    and not is_merely_created(path, entry, clean)
    and match reach {
      :at_top => library[index].get(path) == entry and not holds(clean, path, entry, :same_folder)
      :anywhere => holds(library[index], path, entry, :any_folder)
        and not holds(clean, path, entry, :any_folder)
    }
    and every other in 0..library.size {
      other == index or not holds(library[other], path, entry, :any_folder)
    }
}

pub spec fn is_right(
  verdict: Verdict,
  library: [Tree],
  index: Int,
  clean: Tree,
  game: Tree,
  reach: Reach,
) -> Bool {
  if verdict is :installed(path) {
    owns(library, index, path, clean, game, reach)
  } else {
    every path: Text { not owns(library, index, path, clean, game, reach) }
  }
}

// A tree's entries, with the part of each path that's compared.
type Lookup = Set<(Text, Entry)>

spec fn is_lookup_of(lookup: Lookup, tree: Tree, scope: Scope) -> Bool {
  (every path, entry in tree {
    any key in lookup { key.0 == scope.compared(path) and key.1 == entry }
  })
    and every key in lookup {
      any path, entry in tree { key.0 == scope.compared(path) and key.1 == entry }
    }
}

fn lookup_of(tree: Tree, scope: Scope) -> Lookup {
  claim is_lookup_of(result, tree, scope)

  var lookup = Lookup()
  for path, entry in tree { lookup.add((scope.key(path), entry)) }
  lookup
}

proof fn lookup_finds(lookup: Lookup, tree: Tree, scope: Scope, path: Text, key: (Text, Entry)) {
  require is_lookup_of(lookup, tree, scope), key.0 == scope.compared(path)
  claim lookup.has(key) == holds(tree, path, key.1, scope)
}

// The positions of the mods that have each name and entry, in any folder.
type Holders = Map<(Text, Entry), List<Size>>

spec fn are_holders_of(holders: Holders, library: [Tree]) -> Bool {
  (every index, mod in library {
    every path, entry in mod {
      any key, mods in holders {
        key.0 == Scope.any_folder.compared(path) and key.1 == entry and mods.has(index)
      }
    }
  })
    and every key, mods in holders {
      every index in mods {
        index < library.size and any path, entry in library[index] {
          key.0 == Scope.any_folder.compared(path) and key.1 == entry
        }
      }
    }
}

fn find_holders(library: [Tree]) -> Holders {
  claim are_holders_of(result, library)

  var holders = Holders()
  for index, mod in library {
    for path, entry in mod {
      edit mods = holders.get_or_insert((Scope.any_folder.key(path), entry), [])
      if mods.last() != index { mods.push(index) }
    }
  }

  holders
}

table Reach.clean_scope(self) -> Scope {
  :at_top   => :same_folder
  :anywhere => :any_folder
}

// The files of the library and of the clean game, ready to be looked up.
type FileIndex {
  library: [Tree],
  clean: read Tree,
  reach: Reach,
  holders: Holders,
  in_clean: Lookup,
}
  claim are_holders_of(@holders, @library) and is_lookup_of(@in_clean, @clean, @reach.clean_scope())

// What one of the game's files shows.
type Trace = nothing | shared | only_in(mod: Size)

// This is the rule for either reach. At the top, the mod also has to have the file at this path.
fn FileIndex.trace(self, path: Text, game: Tree) -> Trace {
  require game.has(path)
  claim if result is :only_in(mod) { mod < @library.size }
  claim every index, mod in @library {
    owns(@library, index, path, @clean, game, @reach)
      == (result is :only_in(holder)
        and holder == index
        and (@reach is :anywhere or mod.get(path) == game.get(path)))
  }

  entry = game[path]
  if not can_be_trace(path, entry, @clean) { return :nothing }
  mods = @holders.get((Scope.any_folder.key(path), entry)) else return :nothing

  clean_key = (@reach.clean_scope().key(path), entry)
  proof lookup_finds(@in_clean, @clean, @reach.clean_scope(), path, clean_key)
  if @in_clean.has(clean_key) { return :nothing }
  if mods.all(mod => mod == mods[0]) { :only_in(mods[0]) } else { :shared }
}

// What the game has of a mod. `own_files` has paths in the game.
pub data Traces { own_files: Set<Text> = Set(), shares_a_file: Bool = false }

// Asks about the paths at which the game has the mod's files, and stops at the first of its own.
fn FileIndex.look_at_top(self, index: Size, game: Tree) -> Traces {
  require index < @library.size and @reach is :at_top
  claim are_own_files(result.own_files, @library, index, @clean, game, @reach)

  var shares_a_file = false
  for path, entry in @library[index] {
    if game.get(path) != entry { continue }
    match @trace(path, game) {
      :nothing => {}
      :shared => shares_a_file = true
      :only_in(_) => return Traces { own_files: Set.of([path]), shares_a_file }
    }
  }

  Traces { shares_a_file }
}

// Asks about each of the game's paths, since all of a mod's own files say where it was copied.
fn FileIndex.look_anywhere(self, game: Tree) -> List<Traces> {
  require @reach is :anywhere
  claim result.size == @library.size and every index, traces in result {
    are_own_files(traces.own_files, @library, index, @clean, game, @reach)
  }

  var own_files = List.filled(@library.size, Set<Text>()), shared_files = Lookup()
  for path, entry in game {
    invariant own_files.size == @library.size and every index, paths in own_files {
      every each: Text {
        paths.has(each)
          == (not _rest.has(each) and owns(@library, index, each, @clean, game, @reach))
      }
    }

    match @trace(path, game) {
      :nothing => {}
      :shared => shared_files.add((Scope.any_folder.key(path), entry))
      :only_in(mod) => own_files[mod].add(path)
    }
  }

  sharers = Set.of(shared_files.keys().flat_map(key => copy @holders[key]))
  List.filled_by(@library.size, index => Traces {
    own_files: own_files[index],
    shares_a_file: sharers.has(index),
  })
}

// These are just the mod's own files. At the top, one of them is enough.
pub spec fn are_own_files(
  paths: Set<Text>,
  library: [Tree],
  index: Int,
  clean: Tree,
  game: Tree,
  reach: Reach,
) -> Bool {
  every path: Text {
    if owns(library, index, path, clean, game, reach) {
      paths.has(path) or (reach is :at_top and not paths.is_empty())
    } else {
      not paths.has(path)
    }
  }
}

// Returns each mod's traces.
pub fn find_traces(library: [Tree], clean: Tree, game: Tree, reach: Reach) -> List<Traces> {
  claim result.size == library.size and every index, traces in result {
    are_own_files(traces.own_files, library, index, clean, game, reach)
  }

  in_clean = lookup_of(clean, reach.clean_scope())
  files = FileIndex { library, clean, reach, holders: find_holders(library), in_clean }
  match reach {
    :at_top => List.filled_by(library.size, index => files.look_at_top(index, game))
    :anywhere => files.look_anywhere(game)
  }
}

// An installed mod is recognized by the first of the own files that were found that `layer` has in
// place, or by the first of them all if it has none in place.
pub fn Traces.verdict(self, layer: Tree, game: Tree) -> Verdict {
  claim if result is :installed(path) { @own_files.has(path) } else { @own_files.is_empty() }

  paths = @own_files.keys()
  if paths.min_by(path => (layer.get(path) != game.get(path), path[..])) is some(first) {
    :installed(first)
  } else if @shares_a_file {
    :uncertain
  } else {
    :absent
  }
}
