// Why respelling loses no entry, and repeats no file.
part of letter_case

proof fn folded_join(a: [u8], b: [u8]) {
  require is_utf8(a), is_utf8(b)
  claim unicode.folded(a + b) == unicode.folded(a) + unicode.folded(b)

  utf8_chars_join(a, b)
}

spec fn extends(after: Tracked, before: Tracked, path: Text, origin: Text, entry: Entry) -> Bool {
  after.tree.get(path) == entry and after.origin(path) == origin and every other: Text {
    other == path
      or (after.tree.get(other) == before.tree.get(other)
        and after.origins.get(other) == before.origins.get(other))
  }
}

// The folder is written with its slash.
spec fn has_folder(tree: Tree, folder: [u8]) -> Bool {
  folder.size == 0 or any path, entry in tree { entry is :folder and folder == path.bytes + ['/'] }
}

// It has all of the original, and a new path for some of what's done. `used` has the paths to keep.
spec fn is_on_track(
  respelled: Tracked,
  original: Tree,
  game: Tree,
  used: Set<Text>,
  done: [Text],
) -> Bool {
  fits_a_disk(respelled.tree)
    and (every path, entry in original {
      respelled.tree.get(path) == entry and respelled.origin(path) == path
    })
    and (every path, entry in respelled.tree { is_respelled(respelled, path, entry, original) })
    and (every path in used {
      respelled.tree.has(path)
        and every above: Text { not layers.is_inside(path, above) or used.has(above) }
    })
    and (every path in used {
      respelled.tree.get(path) is some(:folder)
        or (done.has(respelled.origin(path)) and every other in used {
          other == path or respelled.origin(other) != respelled.origin(path)
        })
    })
    and every before, entry in original {
      not done.has(before) or any path in used { stands_for(respelled, path, before, entry, game) }
    }
}

proof fn adding_stays_on_track(
  before: Tracked,
  after: Tracked,
  used_before: Set<Text>,
  used: Set<Text>,
  done: [Text],
  original: Tree,
  game: Tree,
  from: Text,
  to: Text,
) {
  require is_on_track(before, original, game, used_before, done), not done.has(from)
  require unicode.folded(to) == unicode.folded(from)
  require original.get(from) is some(entry)
    and (to == from
      or (has_folder(before.tree, folder_of(to))
        and has_room(before.tree, to, entry)
        and not game.has(from)))
    and if before.tree.has(to) {
      identical(after, before)
    } else {
      extends(after, before, to, from, entry)
    }

  require every path: Text {
    used.has(path) == (used_before.has(path) or path == to or layers.is_inside(to, path))
  }

  claim is_on_track(after, original, game, used, done + [from])

  prove every path, entry in before.tree {
    after.tree.get(path) == entry and after.origin(path) == before.origin(path)
  }

  prove every above: Text {
    if layers.is_inside(to, above) { before.tree.get(above) is some(:folder) }
  }

  prove original.get(from) is some(entry) and stands_for(after, to, from, entry, game)
}

proof fn used_paths_suffice(
  whole: Tracked,
  kept: Tracked,
  used: Set<Text>,
  done: [Text],
  original: Tree,
  game: Tree,
) {
  require is_on_track(whole, original, game, used, done),
    every path, _ in original { done.has(path) }
  require identical(kept.origins, whole.origins)
  require every path: Text {
    kept.tree.get(path) == if used.has(path) { whole.tree.get(path) } else { none }
  }

  claim is_respelling(kept, original, game) and fits_a_disk(kept.tree)
}
