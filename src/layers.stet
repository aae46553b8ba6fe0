// A folder's contents as a value, and what it means to lay one folder over another.
import sha256

// Two files count as the same if their sizes and SHA-256 digests are.
pub data Contents { size: Size, digest: [u8; 32] }

pub fn Contents.of(bytes: [u8]) -> Contents {
  Contents { size: bytes.size, digest: sha256.sha256(bytes) }
}

pub type Entry = folder | file(Contents) | link(target: Text)

// Everything below a folder, by its path from there, such as Data/sword.dds.
pub type Tree = Map<Text, Entry>

pub spec fn is_inside(path: [u8], folder: [u8]) -> Bool {
  folder.size < path.size and path[folder.size] == '/' and path[..folder.size] == folder
}

// Returns the folders that a path is in, such as a and a/b for a/b/c.
pub fn folders_above(path: Str) -> List<Text> {
  claim every folder: Text { result.has(folder) == is_inside(path, folder) }

  var folders = List<Text>()
  for at in 0..path.size {
    invariant every folder: Text {
      folders.has(folder) == (folder.size < at and is_inside(path, folder))
    }

    if path[at] == '/' { folders.push(path[..at]) }
  }

  folders
}

// Whether a disk could hold this tree: everything that has something inside it is a folder.
pub fn is_well_formed(tree: Tree) -> Bool {
  every path, _ in tree {
    every at in 0..path.size { path[at] != '/' or tree.get(path[..at]) is some(:folder) }
  }
}

// To lay a layer, remove the paths in `deleted` and then copy `entries` in. A folder that's
// deleted, or replaced by a file or a link, takes all that's inside it along.
pub data Layer { entries: Tree, deleted: Set<Text> = Set() }

fn Layer.removes_folder(self, path: Str) -> Bool {
  @deleted.has(path) or @entries.get(path) is some(:file(_) | :link(_))
}

// Whether the layer removes a folder that this path is in.
fn Layer.buries(self, path: Str) -> Bool {
  any at in 0..path.size { path[at] == '/' and @removes_folder(path[..at]) }
}

pub fn Layer.lay_over(self, edit tree: Tree) {
  claim every path: Text {
    if @entries.has(path) {
      tree.get(path) == @entries.get(path)
    } else if @deleted.has(path) or not (old tree).has(path) {
      not tree.has(path)
    } else {
      tree.get(path) == (old tree).get(path) or @buries(path)
    }
  }

  // Few layers remove a folder, and the others needn't visit the whole tree.
  removes_a_folder = @deleted.any(path => tree.get(path) is some(:folder))
    or @entries.any((path, entry) => entry is not :folder and tree.get(path) is some(:folder))
  if removes_a_folder { tree.retain((path, _) => not @buries(path)) }

  for path in @deleted { tree.swap_remove(path) }
  for path, entry in @entries { tree[path] = entry }
}

pub fn Layer.laid_over(self, below: Tree) -> Tree {
  var tree = below
  @lay_over(edit tree)
  tree
}

// Returns the tree that results from laying these layers in turn, starting with nothing.
pub fn flatten(stack: [Layer]) -> Tree {
  var tree = Map<Text, Entry>()
  for layer in stack { layer.lay_over(edit tree) }
  tree
}

// Returns the layer that turns `below` into `wanted`. It has only what differs, and the folders
// that those entries are in.
pub fn difference(below: Tree, wanted: Tree) -> Layer {
  require is_well_formed(wanted)
  claim result.laid_over(below) == wanted

  var parents = Set<Text>()
  for path, entry in wanted {
    if below.get(path) != entry { parents.extend(folders_above(path)) }
  }

  layer = Layer {
    entries: wanted.filter((path, entry) => below.get(path) != entry or parents.has(path)),
    deleted: Set.of(below.keys().filter(path => not wanted.has(path))),
  }

  prove every path: Text {
    layer.deleted.has(path) == (below.has(path) and not wanted.has(path))
  }

  prove every path: Text {
    if layer.entries.has(path) { layer.entries.get(path) == wanted.get(path) }
  }

  prove every path, entry in wanted { layer.entries.has(path) or below.get(path) == entry }
  prove every path, _ in wanted { not layer.buries(path) }
  layer
}
