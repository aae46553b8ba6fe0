import ./samples { tree }

fn layer_of(game: Str, mod: Str, copies: [(Text, Text)]) -> Tracked {
  game_tree = tree(game)
  mod_tree = tree(mod)
  layer = Unpacked.of(mod_tree).layer(Map.of_pairs(copy copies), Spellings.of(game_tree))

  // Saving needs each folder before what's in it.
  paths = layer.tree.keys()
  for at, path in paths {
    expect layers.folders_above(path).all(above => paths[..at].has(above))
  }

  layer
}

test "a copy lays a folder's contents, and leaves out what's outside it" {
  found =
    layer_of("Data/Trees/", "readme=1 v2/a=1 v2/d/b=2 v2/empty/ v22/c=3", [("v2/", "Data/Trees/")])
  expect found.tree == tree("Data/Trees/a=1 Data/Trees/d/b=2 Data/Trees/empty/")
  expect found.origins.get("Data/Trees/d/b") == "v2/d/b"
  expect found.origins.get("Data/Trees/d") == "v2/d"
  expect layer_of("", "a=1", []).tree.is_empty()
}

test "a copied folder is taken out of the copy that it's in, with any folder that this empties" {
  copies: List<(Text, Text)> = [("", "Data/"), ("Options/Big/", "")]
  expect layer_of("Data/", "a=1 Options/Big/b=2 Spare/", each(copies, copies.reversed())).tree
    == tree("Data/a=1 Data/Spare/ b=2")
  expect layer_of("Data/", "a=1 Options/Big/b=2 Options/Small/", copies).tree
    == tree("Data/a=1 Data/Options/Small/ b=2")
}

const both: List<(Text, Text)> = [("y/", ""), ("x/", "")]

test "where copies clash, the one that agrees with the game is kept, or else the earlier" {
  mod = "x/a=1 y/a=2"
  expect layer_of("a=1", mod, both).tree == tree("a=1")
  expect layer_of(each("a=2", "a=9", "a/", ""), mod, both).tree == tree("a=2")
  expect layer_of("a=1", "x/a=1 y/a=1", both).origins.get("a") == "y/a"
}

test "a file and a folder clash too, and a folder that loses takes its contents" {
  expect layer_of("a=1", "x/a=1 y/a/b=2", both).tree == tree("a=1")
  expect layer_of(each("a=9", ""), "x/a=1 y/a/b=2", both).tree == tree("a/b=2")
  expect layer_of("a/", "y/a=1 x/a/b=2", both).tree == tree("a/b=2")
  expect layer_of(each("a=9", ""), "y/a=1 x/a/b=2", both).tree == tree("a=1")
  expect layer_of("a/", "y/a=1 x/b=2", [("y/", ""), ("x/", "a/")]).tree == tree("a/b=2")
}

test "names take the game's case, and can then clash" {
  found = layer_of("Data/Leaf=1", "x/data/LEAF=1 y/DATA/leaf=2 y/DATA/New=3", both)
  expect found.tree == tree("Data/Leaf=1 Data/New=3")
  expect found.origins.get("Data/Leaf") == "x/data/LEAF"
  expect layer_of("", "x/new=1 y/New=2", both).tree == tree("new=1 New=2")
}
