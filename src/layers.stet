// A folder's contents as a value, and what it means to lay one folder over another.
import sha256

// Two files count as the same if their sizes and SHA-256 digests are.
pub data Contents { size: Size, digest: [u8; 32] }

pub fn Contents.of(bytes: [u8]) -> Contents {
  Contents { size: bytes.size, digest: sha256.sha256(bytes) }
}

pub type Entry = folder | file(Contents) | link(target: Text)

// Everything below a folder, by its path from there, such as Data/sword.dds.
pub type Tree = Map<Text, Entry>

// A tree that was made from another, by respelling its paths or by moving its folders. `origins`
// has the path that each entry had there, by its new one, if the two differ.
pub data Tracked { tree: Tree, origins: Map<Text, Text> = Map() }

pub spec fn Tracked.origin(self, path: Text) -> Text { @origins.get(path) else path }

pub spec fn is_inside(path: [u8], folder: [u8]) -> Bool {
  folder.size < path.size and path[folder.size] == '/' and path[..folder.size] == folder
}

// Returns the folders that a path is in, as a tree lists them: a and a/b for a/b/c.
pub fn folders_above(path: Str) -> List<Text> {
  claim every folder: Text { result.has(folder) == is_inside(path, folder) }

  var folders = List<Text>()
  for at in 0..path.size {
    if path[at] == '/' { folders.push(path[..at]) }
  }

  folders
}

spec fn name_start(path: [u8]) -> Int {
  claim 0 <= result <= path.size
    and is_folder_prefix(path[..result])
    and not path[result..].has('/')

  if path.size == 0 or path[path.size - 1] == '/' {
    path.size
  } else {
    name_start(path[..path.size - 1])
  }
}

pub spec fn folder_of(path: [u8]) -> [u8] { path[..name_start(path)] }
pub spec fn name_of(path: [u8]) -> [u8] { path[name_start(path)..] }

// A folder as the start of the paths inside it: it has its slash, and the top is empty.
pub spec fn is_folder_prefix(folder: [u8]) -> Bool {
  folder.size == 0 or folder[folder.size - 1] == '/'
}

// Returns the folder, with its slash, and the last name: a/b/ and c for a/b/c.
pub fn split(path: Str) -> (Str, Str) {
  claim result.0 == folder_of(path) and result.1 == name_of(path)

  at = if path.find_last('/') is some(slash) { slash + 1 } else { 0 }
  (path[..at], path[at..])
}

// Returns the prefix of each folder that a path is in: the empty top, a/ and a/b/ for a/b/c.
pub fn folder_prefixes(path: Str) -> List<Text> {
  claim every folder in result { is_folder_prefix(folder) and path.starts_with(folder) }

  var folders: List<Text> = [""]
  for at in 0..path.size {
    if path[at] == '/' { folders.push(path[..at + 1]) }
  }

  folders
}

// Whether a disk could hold this tree: everything that has something inside it is a folder.
pub spec fn fits_a_disk(tree: Tree) -> Bool {
  every path, _ in tree {
    every folder: Text {
      not is_inside(path, folder) or tree.get(folder) is some(:folder)
    }
  }
}

pub fn is_well_formed(tree: Tree) -> Bool {
  claim result == fits_a_disk(tree)

  every path, _ in tree {
    every at in 0..path.size { path[at] != '/' or tree.get(path[..at]) is some(:folder) }
  }
}

// To lay a layer, remove the paths in `deleted` and then copy `entries` in. A folder that's
// deleted, or replaced by a file or a link, takes all that's inside it along.
pub data Layer { entries: Tree, deleted: Set<Text> = Set() }

// Returns what's at a path once the layer is laid, if `below` was there before.
pub spec fn Layer.leaves(self, path: Text, below: Entry?) -> Entry? {
  if @entries.has(path) {
    @entries.get(path)
  } else if @deleted.has(path) or @takes_along(path) {
    none
  } else {
    below
  }
}

pub spec fn Layer.takes_along(self, path: Str) -> Bool {
  any folder: Text {
    is_inside(path, folder)
      and (@deleted.has(folder) or @entries.get(folder) is some(:file(_) | :link(_)))
  }
}

// Returns what's at a path once these layers are laid in turn, starting with nothing.
pub spec fn laid(stack: [Layer], path: Text) -> Entry? {
  top = stack.last() else return none
  top.leaves(path, laid(stack[..stack.size - 1], path))
}

fn Layer.removes_folder(self, path: Str) -> Bool {
  @deleted.has(path) or @entries.get(path) is some(:file(_) | :link(_))
}

// Whether the layer removes a folder that this path is in.
fn Layer.buries(self, path: Str) -> Bool {
  claim result == @takes_along(path)

  any at in 0..path.size { path[at] == '/' and @removes_folder(path[..at]) }
}

pub fn Layer.lay_over(self, edit tree: Tree) {
  claim every path: Text {
    if @entries.has(path) {
      tree.get(path) == @entries.get(path)
    } else if @deleted.has(path) or not (old tree).has(path) {
      not tree.has(path)
    } else {
      tree.get(path) == (old tree).get(path) or @buries(path)
    }
  }

  claim if fits_a_disk(old tree) {
    every path: Text { tree.get(path) == @leaves(path, (old tree).get(path)) }
  }

  claim if fits_a_disk(old tree) and fits_a_disk(@entries) { fits_a_disk(tree) }

  // Few layers remove a folder, and the others needn't visit the whole tree.
  removes_a_folder = @deleted.any(path => tree.get(path) is some(:folder))
    or @entries.any((path, entry) => entry is not :folder and tree.get(path) is some(:folder))
  if removes_a_folder { tree.retain((path, _) => not @buries(path)) }

  prove every path: Text {
    tree.get(path)
      == if removes_a_folder and @takes_along(path) { none } else { (old tree).get(path) }
  }

  prove if fits_a_disk(old tree) {
    every path, _ in tree { not @takes_along(path) }
  }

  spec kept = tree
  for path in @deleted {
    invariant every each: Text {
      tree.get(each)
        == if @deleted.has(each) and not _rest.has(each) { none } else { kept.get(each) }
    }

    tree.swap_remove(path)
  }

  spec left = tree
  for path, entry in @entries {
    invariant every each: Text {
      tree.get(each)
        == if @entries.has(each) and not _rest.has(each) {
          @entries.get(each)
        } else {
          left.get(each)
        }
    }

    tree[path] = entry
  }

  proof laying_fits_a_disk(self, old tree, tree)
}

proof fn laying_fits_a_disk(layer: Layer, below: Tree, tree: Tree) {
  claim if fits_a_disk(below)
      and fits_a_disk(layer.entries)
      and every path: Text { tree.get(path) == layer.leaves(path, below.get(path)) } {
    fits_a_disk(tree)
  }
}

pub fn Layer.laid_over(self, below: Tree) -> Tree {
  var tree = below
  @lay_over(edit tree)
  tree
}

// Returns the tree that results from laying these layers in turn, starting with nothing.
pub fn flatten(stack: [Layer]) -> Tree {
  claim if every layer in stack { fits_a_disk(layer.entries) } {
    every path: Text { result.get(path) == laid(stack, path) }
  }

  var tree = Map<Text, Entry>()
  for at, layer in stack {
    invariant if every each in stack { fits_a_disk(each.entries) } {
      fits_a_disk(tree) and every path: Text { tree.get(path) == laid(stack[..at], path) }
    }

    layer.lay_over(edit tree)
  }

  tree
}

// Returns the layer that turns `below` into `wanted`. It has only what differs, and the folders
// that those entries are in.
pub fn difference(below: Tree, wanted: Tree) -> Layer {
  require is_well_formed(wanted)
  claim result.laid_over(below) == wanted
  claim every path: Text { result.leaves(path, below.get(path)) == wanted.get(path) }
  claim every path, entry in result.entries {
    wanted.get(path) == entry and (entry is :folder or below.get(path) != entry)
  }

  claim every path in result.deleted { below.has(path) and not wanted.has(path) }
  claim fits_a_disk(result.entries)

  var parents = Set<Text>()
  for path, entry in wanted {
    invariant every folder: Text {
      parents.has(folder) == any each, found in wanted {
        not _rest.has(each) and below.get(each) != found and is_inside(each, folder)
      }
    }

    if below.get(path) != entry { parents.extend(folders_above(path)) }
  }

  layer = Layer {
    entries: wanted.filter((path, entry) => below.get(path) != entry or parents.has(path)),
    deleted: Set.of(below.keys().filter(path => not wanted.has(path))),
  }

  prove every path: Text {
    layer.deleted.has(path) == (below.has(path) and not wanted.has(path))
  }

  prove every path: Text {
    if layer.entries.has(path) { layer.entries.get(path) == wanted.get(path) }
  }

  prove every path, entry in wanted { layer.entries.has(path) or below.get(path) == entry }
  prove every path, _ in wanted { not layer.takes_along(path) }
  layer
}
