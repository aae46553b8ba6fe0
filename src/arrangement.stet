// The layout of the folder that applying a plan writes.
import json { Json }
import ./layers { Tree }
import ./planning { Plan, Survey }
import ./saving { Item, Original }

pub const clean_folder = "clean"
pub const mods_folder = "mods"
pub const personal_folder = "personal"
pub const manifest_file = "layers.json"
const report_file = "report.txt"

// What the folders can't say: the order of the mods, and the paths that the last layer deletes.
pub data Manifest { order: List<Text>, deleted: List<Text> }

pub Manifest is Json { is_saved = true }

// The folders that a plan's files are copied from, in the order that they're passed for saving.
pub type Source = game | clean | library

// Adds `folder`, with a copy of `tree`, whose entries are in `source` at the paths that `locate`
// gives. What the game still has is copied from there instead, so that it keeps the permissions and
// the time that it had in the game.
fn add_layer(
  edit items: List<Item>,
  folder: Str,
  tree: Tree,
  game: Tree,
  source: Source,
  locate: fn(Str) -> Text,
) {
  items.push(Item { path: folder, filling: :new_folder })
  for path, entry in tree {
    original = if game.get(path) == entry {
      Original { source: Int(Source.game), path, entry }
    } else {
      Original { source: Int(source), path: locate(path), entry }
    }

    items.push(Item { path: "{folder}/{path}", filling: :copy_of(original) })
  }
}

pub fn list_items(survey: Survey, plan: Plan, report: Str) -> List<Item> {
  manifest = Manifest {
    order: plan.order.map(index => copy survey.library[index].name),
    deleted: plan.personal.deleted.keys().sorted(),
  }

  var items: List<Item> = [
    Item { path: manifest_file, filling: :new_file("{json.pretty(json.encode(manifest))}\n") },
    Item { path: report_file, filling: :new_file(report) },
    Item { path: mods_folder, filling: :new_folder },
  ]

  add_layer(edit items, clean_folder, survey.clean, survey.game, :clean, path => path)
  for index in plan.order {
    mod = survey.library[index]
    add_layer(edit items, "{mods_folder}/{mod.name}", mod.tree, survey.game, :library, path => {
      "{mod.name}/{mod.library_paths.get(path) else path}"
    })
  }

  add_layer(edit items, personal_folder, plan.personal.entries, survey.game, :game, path => path)
  items
}
