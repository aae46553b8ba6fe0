// Makes a mod's layer out of the folders of it that were copied into the game.
part proofs/copies

import unicode
import ./layers { Entry, Tracked, Tree, fits_a_disk, is_folder_prefix }
import ./letter_case { Spellings }

// The game's folder that each of a mod's folders was copied onto, in the order that they were
// chosen. A folder is written with its slash, and the top is empty.
pub type Copies = Map<Text, Text>

pub fn top_to_top() -> Copies { Map.of_pairs([("", "")]) }

// Whether the mod's `source` is at this path in another case than its copy alone would leave it.
pub fn has_changed_case(path: Str, source: Str, copies: Copies) -> Bool {
  folders = layers.folder_prefixes(source)
  from = folders.last_where(folder => copies.has(folder)) else panic("it was copied")
  path != "{copies[from]}{source.trim_prefix(from)}"
}

// A mod as it is in the library. `leaves` has the files, links and empty folders below each folder.
pub type Unpacked { pub readonly tree: read Tree, pub readonly leaves: Map<Text, List<Text>> }
  claim every folder, paths in @leaves {
    is_folder_prefix(folder) and every path in paths { path.starts_with(folder) }
  }

pub fn Unpacked.of(tree: Tree) -> Unpacked {
  claim identical(result.tree, tree)

  parents = Set.of(tree.map((path, _) => layers.split(path).0))
  var leaves = Map<Text, List<Text>>()
  for path, entry in tree {
    if entry is :folder and parents.has("{path}/") { continue }
    for folder in layers.folder_prefixes(path) { leaves.get_or_insert(folder, []).push(path) }
  }

  Unpacked { tree, leaves }
}

// The path is in this folder of the mod, and not in a copied one inside that.
pub spec fn is_left_in(path: Text, folder: Text, copies: Copies) -> Bool {
  is_folder_prefix(folder) and path.starts_with(folder) and every inner, _ in copies {
    not (is_folder_prefix(inner) and path.starts_with(inner)) or inner.size <= folder.size
  }
}

// Returns the leaves of a folder, without those that the copied folders inside it take.
pub fn Unpacked.left_in(self, folder: Text, copies: Copies) -> List<Text> {
  claim every path in result { is_left_in(path, folder, copies) }

  @leaves[folder].filter(path => every at in folder.size..path.size {
    path[at] != '/' or not copies.has(path[..at + 1])
  })
}

// Copying `from` onto `to` takes the mod's `source` to this path, but for its case.
pub spec fn lands_at(source: Text, from: Text, to: Text, path: Text) -> Bool {
  source.starts_with(from)
    and unicode.folded(path) == unicode.folded(to.bytes + source.bytes[from.size..])
}

// No two of its files or links are from the same path.
pub spec fn lays_none_twice(layer: Tracked) -> Bool {
  every path, entry in layer.tree {
    every other, found in layer.tree {
      entry is :folder
        or found is :folder
        or other == path
        or layer.origin(other) != layer.origin(path)
    }
  }
}

spec fn is_copy_of(part: Tracked, mod: Tree, leaves: [Text], from: Text, to: Text) -> Bool {
  every path, entry in part.tree {
    entry is :folder
      or (leaves.has(part.origin(path))
        and mod.get(part.origin(path)) == entry
        and lands_at(part.origin(path), from, to, path))
  }
}

// Returns these leaves of `from` as they'd be in `to`, with the folders above them, in the game's
// case. `origins` has the mod's path for all but `to` and the folders above that.
pub fn Unpacked.copy_onto(
  self,
  leaves: [Text],
  from: Text,
  to: Text,
  spellings: Spellings,
) -> Tracked {
  claim is_copy_of(result, @tree, leaves, from, to) and lays_none_twice(result)

  var moved = Tree()
  for source in leaves {
    invariant has_moved(moved, @tree, leaves, from, to)

    rest = source.strip_prefix(from) else panic("the leaves are in the folder that's copied")
    path = "{to}{rest}"
    for above in layers.folders_above(path) { moved[above] = :folder }
    moved[path] = @tree[source]
  }

  if not layers.is_well_formed(moved) { panic("nothing is inside a leaf") }
  respelled = spellings.respell(moved)
  var origins = Map<Text, Text>()
  for path, _ in respelled.tree {
    invariant every each, _ in respelled.tree {
      _rest.has(each)
        or not respelled.origin(each).starts_with(to)
        or (origins.get(each) is some(source)
          and is_moved(source, from, to, respelled.origin(each)))
    }

    before = respelled.origins.get(path) else path
    if before.starts_with(to) {
      source = "{from}{before[to.size..]}"
      prove is_moved(source, from, to, respelled.origin(path))
      origins[path] = source
    }
  }

  spec spelled = respelled
  part = Tracked { tree: respelled.tree, origins }
  proof moved_files_land(part, spelled, moved, @tree, leaves, from, to)
  part
}

// Adds an entry of one copy, unless the layer has something else there or in place of its folder.
fn add_if_free(edit layer: Tracked, part: Tracked, path: Text) {
  claim if fits_a_disk(old layer.tree) { fits_a_disk(layer.tree) }
  claim identical(layer, old layer)
    or (not (old layer.tree).has(path)
      and layer.tree.has(path)
      and layer.tree.get(path) == part.tree.get(path)
      and ((old layer.origins).has(path) or layer.origin(path) == part.origin(path))
      and every other: Text {
        other == path
          or (layer.tree.get(other) == (old layer.tree).get(other)
            and layer.origins.get(other) == (old layer.origins).get(other))
      })

  is_free = not layer.tree.has(path) and every at in 0..path.size {
    path[at] != '/' or layer.tree.get(path[..at]) is some(:folder)
  }

  if not is_free { return }
  layer.tree[path] = part.tree[path]
  if part.origins.get(path) is some(source) { layer.origins[path] = source }
}

// Each file or link in the layer is one of the mod's, just where a copy puts it, and none is there
// twice.
pub spec fn is_layer_of(layer: Tracked, mod: Tree, copies: Copies) -> Bool {
  lays_none_twice(layer) and every path, entry in layer.tree {
    entry is :folder
      or (mod.get(layer.origin(path)) == entry and any from, to in copies {
        is_left_in(layer.origin(path), from, copies)
          and lands_at(layer.origin(path), from, to, path)
      })
  }
}

// Returns the one layer that the copies make. Each folder comes before what's in it.
pub fn Unpacked.layer(self, copies: Copies, spellings: Spellings) -> Tracked {
  claim is_layer_of(result, @tree, copies) and fits_a_disk(result.tree)

  var parts = Map<Text, Tracked>()
  for from, to in copies {
    parts[from] = @copy_onto(@left_in(from, copies), from, to, spellings)
  }

  // Where copies clash, what agrees with the game is kept, and otherwise the earlier copy's.
  var layer = Tracked { tree: Map() }
  for must_agree in [true, false] {
    invariant is_drawn_from(layer, parts)

    for _, part in parts {
      for path, entry in part.tree {
        if not must_agree or spellings.game.get(path) == entry {
          add_if_free(edit layer, part, path)
        }
      }
    }
  }

  proof parts_make_a_layer(layer, parts, @tree, copies)
  layer
}
