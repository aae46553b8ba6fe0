// Why a layer has only the mod's files, each where its copy puts it, and none twice.
part of copies

// `path` is where `source` goes, before its case is changed.
spec fn is_moved(source: Text, from: Text, to: Text, path: Text) -> Bool {
  source.starts_with(from)
    and path.starts_with(to)
    and source.bytes[from.size..] == path.bytes[to.size..]
}

spec fn has_moved(moved: Tree, mod: Tree, leaves: [Text], from: Text, to: Text) -> Bool {
  every path, entry in moved {
    entry is :folder
      or any leaf in leaves { is_moved(leaf, from, to, path) and mod.get(leaf) == entry }
  }
}

proof fn moved_files_land(
  part: Tracked,
  respelled: Tracked,
  moved: Tree,
  mod: Tree,
  leaves: [Text],
  from: Text,
  to: Text,
) {
  require has_moved(moved, mod, leaves, from, to), identical(part.tree, respelled.tree)
  require lays_none_twice(respelled),
    every path, entry in respelled.tree { letter_case.is_respelled(respelled, path, entry, moved) }
  require every path, _ in respelled.tree {
    not respelled.origin(path).starts_with(to)
      or is_moved(part.origin(path), from, to, respelled.origin(path))
  }

  claim is_copy_of(part, mod, leaves, from, to) and lays_none_twice(part)

  prove every path, entry in respelled.tree {
    entry is :folder or respelled.origin(path) == to.bytes + part.origin(path).bytes[from.size..]
  }
}

// It's the part of the layer that the copy of `from` makes.
spec fn is_part(part: Tracked, from: Text, mod: Tree, copies: Copies) -> Bool {
  lays_none_twice(part) and copies.get(from) is some(to) and every path, entry in part.tree {
    entry is :folder
      or (mod.get(part.origin(path)) == entry
        and is_left_in(part.origin(path), from, copies)
        and lands_at(part.origin(path), from, to, path))
  }
}

spec fn is_drawn_from(layer: Tracked, parts: Map<Text, Tracked>) -> Bool {
  fits_a_disk(layer.tree)
    and (every path, _ in layer.origins { layer.tree.has(path) })
    and every path, entry in layer.tree {
      any _, part in parts {
        part.tree.get(path) == entry and part.origin(path) == layer.origin(path)
      }
    }
}

proof fn parts_make_a_layer(layer: Tracked, parts: Map<Text, Tracked>, mod: Tree, copies: Copies) {
  require is_drawn_from(layer, parts),
    every from, part in parts { is_part(part, from, mod, copies) }
  claim is_layer_of(layer, mod, copies)

  // A file is left in just one copied folder, the innermost, so two parts can't both lay it.
  prove every source: Text {
    every a, _ in parts {
      every b, _ in parts {
        if is_left_in(source, a, copies) and is_left_in(source, b, copies) { a == b }
      }
    }
  }
}
