// The layout of the folder that applying a plan writes.
import json { Json }
import ./layers { Entry, Tracked, Tree }
import ./planning { Plan }
import ./saving { Item, Original }
import ./surveying { LaidMod, Survey }

pub const clean_folder = "clean"
pub const mods_folder = "mods"
pub const personal_folder = "personal"
pub const manifest_file = "layers.json"
const report_file = "report.txt"

// What the folders can't say: the order of the mods, and the paths that the last layer deletes.
pub data Manifest { order: List<Text>, deleted: List<Text> }

pub Manifest is Json { is_saved = true }

// The folders that a plan's files are copied from. A mod is given by its position in the library.
type Source = game | clean | library | mod(Size)

// Returns those folders as they're passed for saving. The game is first, so that the manifest and
// the report get a mode like its own.
pub fn list_sources(game: Path, clean: Path, library: Path, mods: [Path]) -> List<Path> {
  [game, clean, library] + mods
}

fn Source.position(self) -> Size {
  match self {
    :game => 0
    :clean => 1
    :library => 2
    :mod(index) => 3 + index
  }
}

spec fn makes_folder(item: Item, folder: [u8]) -> Bool {
  item.path == folder and item.filling is :copy_of(original) and original.entry is :folder
}

spec fn is_copy(item: Item, folder: [u8], path: Text, entry: Entry) -> Bool {
  item.path == folder + ['/'] + path
    and item.filling is :copy_of(original)
    and original.entry == entry
}

// The items make `folder`, and put all of the tree in it.
spec fn has_layer(items: [Item], folder: [u8], tree: Tree) -> Bool {
  (any item in items { makes_folder(item, folder) }) and every path, entry in tree {
    any item in items { is_copy(item, folder, path, entry) }
  }
}

spec fn is_in_layer(item: Item, folder: [u8], tree: Tree) -> Bool {
  makes_folder(item, folder) or any path, entry in tree { is_copy(item, folder, path, entry) }
}

spec fn layer_path(mod: LaidMod) -> [u8] { mods_folder.bytes + ['/'] + mod.name }

// The text is JSON for the names of the plan's mods, in its order, and for just its deletions.
spec fn is_manifest_of(text: [u8], survey: Survey, plan: Plan) -> Bool {
  any manifest: Manifest {
    json.means(text, manifest)
      and manifest.order.size == plan.order.size
      and (every at, index in plan.order {
        index < survey.library.size and manifest.order[at] == survey.library[index].name
      })
      and every path: Text {
        manifest.deleted.has(path) == plan.personal.deleted.has(path)
      }
  }
}

// The items are the manifest, the report and each of the plan's layers whole, and nothing else.
pub spec fn arranges(items: [Item], survey: Survey, plan: Plan) -> Bool {
  items.size >= 3
    and items[0].path == manifest_file
    and items[0].filling is :new_file(text)
    and is_manifest_of(text, survey, plan)
    and items[1].path == report_file
    and makes_folder(items[2], mods_folder)
    and has_layer(items, clean_folder, survey.clean.tree)
    and has_mods(items, survey.library, plan.order)
    and has_layer(items, personal_folder, plan.personal.entries)
    and every at in 3..items.size {
      is_in_layer(items[at], clean_folder, survey.clean.tree)
        or is_in_mods(items[at], survey.library, plan.order)
        or is_in_layer(items[at], personal_folder, plan.personal.entries)
    }
}

// No item is the folder for a mod of this name.
pub spec fn lacks_mod(items: [Item], name: Text) -> Bool {
  every item in items { item.path != mods_folder.bytes + ['/'] + name }
}

spec fn has_mods(items: [Item], library: [LaidMod], order: [Size]) -> Bool {
  every index in order {
    index < library.size and has_layer(items, layer_path(library[index]), library[index].layer.tree)
  }
}

spec fn is_in_mods(item: Item, library: [LaidMod], order: [Size]) -> Bool {
  any index in order {
    index < library.size
      and is_in_layer(item, layer_path(library[index]), library[index].layer.tree)
  }
}

pub proof fn only_the_order_gets_folders(items: [Item], survey: Survey, plan: Plan, name: Text) {
  require arranges(items, survey, plan) and not name.bytes.has('/')
  require every index in plan.order { survey.library[index].name != name }
  claim lacks_mod(items, name)
}

// A folder, without what's in it, that gets the permissions and the time of `source`.
fn folder_like(path: Str, source: Source) -> Item {
  Item { path, filling: :copy_of(Original { source: source.position(), path: "", entry: :folder }) }
}

// Adds `folder`, with a copy of a layer whose origins are in `source`. What the game still has is
// copied from there instead, so that it keeps the permissions and the time that it had in the game.
fn add_layer(edit items: List<Item>, folder: Str, layer: Tracked, game: Tree, source: Source) {
  claim items.size > old items.size and every at, item in old items { items[at] == item }
  claim has_layer(items, folder, layer.tree)
  claim every at in old items.size..items.size { is_in_layer(items[at], folder, layer.tree) }

  items.push(folder_like(folder, source))
  for path, entry in layer.tree {
    original = if game.get(path) == entry {
      Original { source: Source.game.position(), path, entry }
    } else {
      Original { source: source.position(), path: layer.origins.get(path) else path, entry }
    }

    items.push(Item { path: "{folder}/{path}", filling: :copy_of(original) })
  }
}

fn write_manifest(survey: Survey, plan: Plan) -> Text {
  claim is_manifest_of(result, survey, plan)

  manifest = Manifest {
    order: plan.order.map(index => copy survey.library[index].name),
    deleted: plan.personal.deleted.keys().sorted(),
  }

  text = "{json.pretty(json.encode(manifest))}\n"
  prove json.means(text, manifest)
  text
}

pub fn list_items(survey: Survey, plan: Plan, report: Str) -> List<Item> {
  claim arranges(result, survey, plan)

  var items: List<Item> = [
    Item { path: manifest_file, filling: :new_file(write_manifest(survey, plan)) },
    Item { path: report_file, filling: :new_file(report) },
    folder_like(mods_folder, :library),
  ]

  add_layer(edit items, clean_folder, survey.clean, survey.game, :clean)
  for done, index in plan.order {
    invariant has_layer(items, clean_folder, survey.clean.tree)
    invariant has_mods(items, survey.library, plan.order[..done])
    invariant every at in 3..items.size {
      is_in_layer(items[at], clean_folder, survey.clean.tree)
        or is_in_mods(items[at], survey.library, plan.order)
    }

    mod = survey.library[index]
    folder = "{mods_folder}/{mod.name}"
    add_layer(edit items, folder, mod.layer, survey.game, :mod(index))
  }

  personal = Tracked { tree: plan.personal.entries }
  add_layer(edit items, personal_folder, personal, survey.game, :game)
  items
}
