// Why respelling loses no entry, and repeats no file.
part of letter_case

proof fn folded_join(a: [u8], b: [u8]) {
  require is_utf8(a), is_utf8(b)
  claim unicode.folded(a + b) == unicode.folded(a) + unicode.folded(b)

  utf8_chars_join(a, b)
}

spec fn Respelled.extends(
  self,
  before: Respelled,
  path: Text,
  old_path: Text,
  entry: Entry,
) -> Bool {
  @tree.get(path) == entry and @old_path(path) == old_path and every other: Text {
    other == path
      or (@tree.get(other) == before.tree.get(other)
        and @old_paths.get(other) == before.old_paths.get(other))
  }
}

// The folder is written with its slash.
spec fn has_folder(tree: Tree, folder: [u8]) -> Bool {
  folder.size == 0 or any path, entry in tree { entry is :folder and folder == path.bytes + ['/'] }
}

// It has all of the original, and a new path for some of what's done. `used` has the paths to keep.
spec fn Respelled.is_on_track(
  self,
  original: Tree,
  game: Tree,
  used: Set<Text>,
  done: [Text],
) -> Bool {
  fits_a_disk(@tree)
    and (every path, entry in original { @tree.get(path) == entry and @old_path(path) == path })
    and (every path, entry in @tree { @is_respelled(path, entry, original) })
    and (every path in used {
      @tree.has(path) and every above: Text { not layers.is_inside(path, above) or used.has(above) }
    })
    and (every path in used {
      @tree.get(path) is some(:folder)
        or (done.has(@old_path(path))
          and every other in used { other == path or @old_path(other) != @old_path(path) })
    })
    and every before, entry in original {
      not done.has(before) or any path in used { @stands_for(path, before, entry, game) }
    }
}

proof fn adding_stays_on_track(
  before: Respelled,
  after: Respelled,
  used_before: Set<Text>,
  used: Set<Text>,
  done: [Text],
  original: Tree,
  game: Tree,
  from: Text,
  to: Text,
) {
  require before.is_on_track(original, game, used_before, done), not done.has(from)
  require unicode.folded(to) == unicode.folded(from)
  require original.get(from) is some(entry)
    and (to == from
      or (has_folder(before.tree, folder_of(to))
        and has_room(before.tree, to, entry)
        and not game.has(from)))
    and if before.tree.has(to) {
      identical(after, before)
    } else {
      after.extends(before, to, from, entry)
    }

  require every path: Text {
    used.has(path) == (used_before.has(path) or path == to or layers.is_inside(to, path))
  }

  claim after.is_on_track(original, game, used, done + [from])

  prove every path, entry in before.tree {
    after.tree.get(path) == entry and after.old_path(path) == before.old_path(path)
  }

  prove every above: Text {
    if layers.is_inside(to, above) { before.tree.get(above) is some(:folder) }
  }

  prove original.get(from) is some(entry) and after.stands_for(to, from, entry, game)
}

proof fn used_paths_suffice(
  whole: Respelled,
  kept: Respelled,
  used: Set<Text>,
  done: [Text],
  original: Tree,
  game: Tree,
) {
  require whole.is_on_track(original, game, used, done),
    every path, _ in original { done.has(path) }
  require identical(kept.old_paths, whole.old_paths)
  require every path: Text {
    kept.tree.get(path) == if used.has(path) { whole.tree.get(path) } else { none }
  }

  claim kept.is_from(original, game) and fits_a_disk(kept.tree)

  prove every before, entry in original {
    every path in used {
      if whole.stands_for(path, before, entry, game) { kept.stands_for(path, before, entry, game) }
    }
  }
}
