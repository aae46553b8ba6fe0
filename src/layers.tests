import ./samples { Sketch, tree }

fn layer(listing: Str, deleted: Str = "") -> Layer {
  Layer { entries: tree(listing), deleted: Set.of(deleted.words().map(path => "{path}")) }
}

expect folders_above("a/b/c") == ["a", "a/b"]
expect folders_above("a").is_empty()
expect folder_prefixes("a/b/c") == ["", "a/", "a/b/"]

test "a later layer overwrites files and merges folders" {
  expect flatten([layer("d/a=1 d/b=1"), layer("d/b=2 d/c=2")]) == tree("d/a=1 d/b=2 d/c=2")
}

test "a folder that's deleted or replaced takes its contents along" {
  below = layer("d/e/a=1 dd=1")
  expect flatten([below, layer("", deleted: "d")]) == tree("dd=1")
  expect flatten([below, layer("d=2")]) == tree("d=2 dd=1")
  expect flatten([below, layer("d>dd"), layer("d/b=3")]) == tree("d/b=3 dd=1")
}

test "a difference has only what changed" {
  found = difference(
    tree("d/same=1 d/edited=1 e/same=1 gone/a=1"),
    tree("d/same=1 d/edited=2 e/same=1 new/"),
  )
  expect found == layer("d/edited=2 new/", deleted: "gone gone/a")
}

test "a difference restores the wanted tree" (sketches: List<Sketch>, wanted: Sketch) {
  stack = sketches.map(sketch => Layer { entries: sketch.tree() })
  below = flatten(stack)
  last = difference(below, wanted.tree())
  expect is_well_formed(below) and is_well_formed(last.entries)
  expect flatten(stack + [last]) == wanted.tree()
}
