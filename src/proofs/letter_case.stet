// Why respelling never puts two entries at one path.
part of letter_case

proof fn path_parts(path: [u8]) {
  claim path == folder_of(path) + name_of(path)
  claim is_folder(folder_of(path)) and not name_of(path).has('/')
}

proof fn parts_of_joined(folder: [u8], name: [u8]) {
  claim if is_folder(folder) and not name.has('/') {
    folder_of(folder + name) == folder and name_of(folder + name) == name
  }
}

proof fn folded_join(a: [u8], b: [u8]) {
  require is_utf8(a), is_utf8(b)
  claim unicode.folded(a + b) == unicode.folded(a) + unicode.folded(b)

  utf8_chars_join(a, b)
}

spec fn Respelled.extends(
  self,
  before: Respelled,
  path: Text,
  old_path: Text,
  entry: Entry,
) -> Bool {
  @tree.get(path) == entry and @old_path(path) == old_path and every other: Text {
    other == path
      or (@tree.get(other) == before.tree.get(other)
        and @old_paths.get(other) == before.old_paths.get(other))
  }
}

spec fn Respelled.moves_folder(self, from: [u8], to: [u8]) -> Bool {
  (from.size == 0 and to.size == 0) or any path, entry in @tree {
    entry is :folder and to == path.bytes + ['/'] and from == @old_path(path).bytes + ['/']
  }
}

// The entry stays in its folder, and doesn't take the name of another one there.
spec fn Respelled.stays_apart(self, from: Text, to: Text, original: Tree) -> Bool {
  @moves_folder(folder_of(from), folder_of(to))
    and every other, _ in original { other == from or other != folder_of(from) + name_of(to) }
}

spec fn Respelled.may_move(self, from: Text, to: Text, original: Tree, game: Tree) -> Bool {
  original.has(from)
    and (every path, _ in @tree { @old_path(path) != from })
    and @stays_apart(from, to, original)
    and unicode.folded(from) == unicode.folded(to)
    and (from == to or not game.has(from))
    and (name_of(to) == name_of(from) or not @tree.has(to))
}

spec fn Respelled.is_on_track(self, original: Tree, game: Tree) -> Bool {
  @is_part_of(original, game)
    and fits_a_disk(@tree)
    and (every path, _ in @old_paths { @tree.has(path) })
    and every path, _ in @tree { @stays_apart(@old_path(path), path, original) }
}

proof fn folder_is_alike(respelled: Respelled, original: Tree, game: Tree, path: Text, to: Text) {
  require respelled.is_part_of(original, game), fits_a_disk(game)
  require respelled.moves_folder(folder_of(path), to)
  claim is_folder(to) and unicode.folded(folder_of(path)) == unicode.folded(to)
  claim folder_of(path) == to or not game.has(path)

  prove every parent, _ in respelled.tree {
    if folder_of(path) == respelled.old_path(parent).bytes + ['/'] {
      unicode.folded(folder_of(path)) == unicode.folded(parent.bytes + ['/'])
        and layers.is_inside(path, respelled.old_path(parent))
    }
  } by {
    folded_join(respelled.old_path(parent), ['/'])
  }
}

proof fn one_folder_moves_there(respelled: Respelled, a: [u8], b: [u8], to: [u8]) {
  claim if respelled.moves_folder(a, to) and respelled.moves_folder(b, to) { a == b }
}

proof fn new_path_is_free(respelled: Respelled, original: Tree, game: Tree, from: Text, to: Text) {
  require respelled.is_on_track(original, game), respelled.may_move(from, to, original, game)
  claim not respelled.tree.has(to) and not respelled.old_paths.has(to)

  one_folder_moves_there(
    respelled,
    folder_of(from),
    folder_of(respelled.old_path(to)),
    folder_of(to),
  )
}

proof fn adding_stays_on_track(
  before: Respelled,
  after: Respelled,
  original: Tree,
  game: Tree,
  from: Text,
  to: Text,
) {
  require before.is_on_track(original, game), before.may_move(from, to, original, game)
  require original.get(from) is some(entry) and after.extends(before, to, from, entry)
  claim after.is_on_track(original, game)
  claim every a: List<u8> {
    every b: List<u8> { not before.moves_folder(a, b) or after.moves_folder(a, b) }
  }

  prove every path, entry in before.tree {
    after.tree.get(path) == entry and after.old_path(path) == before.old_path(path)
  }

  prove after.is_part_of(original, game)
  prove every above: Text {
    if layers.is_inside(to, above) { before.tree.get(above) is some(:folder) }
  }

  prove every path, _ in after.tree { after.stays_apart(after.old_path(path), path, original) }
}
