// Reads the layers that were written, and lays them over the clean game.
import io
import json
import ./arrangement { Manifest }
import ./layers { Layer }
import ./saving { Item, Original }
import ./scanning

pub data DamagedManifest { path: Text, cause: json.Error }

fn read_manifest(top: io.Folder) -> Manifest {
  json.decode_strict<Manifest>(top.read(arrangement.manifest_file)) catch json.Error(cause) {
    fail DamagedManifest { path: top.name_of(arrangement.manifest_file), cause }
  }
}

// Returns the folder of each layer, from the bottom up.
fn layer_folders(top: io.Folder, manifest: Manifest) -> List<Text> {
  mods = Set.of(top.list_names(arrangement.mods_folder))
  var folders: List<Text> = [arrangement.clean_folder]
  for name in manifest.order {
    folder = "{arrangement.mods_folder}/{name}"
    if not mods.has(name) { fail top.error(folder, :missing) }
    folders.push(folder)
  }

  folders + [arrangement.personal_folder]
}

// Returns the rebuilt game's contents, as copies of what's in `top`.
pub fn list_items(top: io.Folder) -> List<Item> {
  manifest = read_manifest(top)
  folders = layer_folders(top, manifest)
  var stack = folders.map(folder => Layer { entries: scanning.scan(top.subfolder(folder)) })
  stack[stack.size - 1].deleted = Set.of(manifest.deleted)
  list_copies(stack, folders)
}

spec fn is_copy_from(item: Item, layer: Layer, folder: Text) -> Bool {
  item.filling is :copy_of(original)
    and original.path == folder.bytes + ['/'] + item.path
    and layer.entries.get(item.path) == original.entry
}

// Anything that's left at this path is what the layer at this level has there.
spec fn is_highest(level: Size?, stack: [Layer], path: Text) -> Bool {
  layers.laid(stack, path) is none
    or (level is some(at)
      and at < stack.size
      and stack[at].entries.get(path) == layers.laid(stack, path))
}

// Returns a copy of each entry that's left once the layers, which are in these folders, are laid.
fn list_copies(stack: [Layer], folders: [Text]) -> List<Item> {
  require folders.size == stack.size and stack.all(layer => layers.is_well_formed(layer.entries))
  claim every path: Text {
    layers.laid(stack, path) is none or any item in result { item.path == path }
  }

  claim every item in result {
    item.filling is :copy_of(original)
      and layers.laid(stack, item.path) == original.entry
      and any level, layer in stack { is_copy_from(item, layer, folders[level]) }
  }

  // Whatever is left at a path came from the highest layer that has that path.
  var highest = Map<Text, Size>()
  for level, layer in stack {
    invariant every path: Text { is_highest(highest.get(path), stack[..level], path) }

    spec before = highest
    for path, _ in layer.entries {
      invariant every each: Text {
        if layer.entries.has(each) and not _rest.has(each) {
          highest.get(each) == level
        } else {
          highest.get(each) == before.get(each)
        }
      }

      highest[path] = level
    }
  }

  items = layers.flatten(stack).map((path, entry) => {
    original = Original { source: 0, path: "{folders[highest[path]]}/{path}", entry }
    Item { path, filling: :copy_of(original) }
  })

  // This puts each folder before what's inside it.
  items.sorted_by(item => item.path[..])
}
