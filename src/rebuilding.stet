// Reads the layers that were written, and lays them over the clean game.
import io
import json
import ./arrangement { Manifest }
import ./layers { Layer }
import ./saving { Item, Original }
import ./scanning

pub data DamagedManifest { path: Text, cause: json.Error }

fn read_manifest(top: io.Folder) -> Manifest {
  json.decode_strict<Manifest>(top.read(arrangement.manifest_file)) catch json.Error(cause) {
    fail DamagedManifest { path: top.name_of(arrangement.manifest_file), cause }
  }
}

// Returns the folder of each layer, from the bottom up.
fn layer_folders(top: io.Folder, manifest: Manifest) -> List<Text> {
  mods = Set.of(top.list_names(arrangement.mods_folder))
  var folders: List<Text> = [arrangement.clean_folder]
  for name in manifest.order {
    folder = "{arrangement.mods_folder}/{name}"
    if not mods.has(name) { fail top.error(folder, :missing) }
    folders.push(folder)
  }

  folders + [arrangement.personal_folder]
}

// Returns the rebuilt game's contents, as copies of what's in `top`.
pub fn list_items(top: io.Folder) -> List<Item> {
  manifest = read_manifest(top)
  folders = layer_folders(top, manifest)
  var stack = folders.map(folder => Layer { entries: scanning.scan(top.subfolder(folder)) })
  stack[stack.size - 1].deleted = Set.of(manifest.deleted)

  // Whatever is left at a path came from the highest layer that has that path.
  var highest = Map<Text, Size>()
  for level, layer in stack {
    for path, _ in layer.entries { highest[path] = level }
  }

  items = layers.flatten(stack).map((path, entry) => {
    original = Original { source: 0, path: "{folders[highest[path]]}/{path}", entry }
    Item { path, filling: :copy_of(original) }
  })

  // This puts each folder before what's inside it.
  items.sorted_by(item => item.path[..])
}
