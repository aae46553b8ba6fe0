// Says what the last layer does, with whatever is known about where its files came from.
import ./layers { Contents, Entry }
import ./planning { Plan }
import ./surveying { Survey }

pub type Kind =
  | edited
  | restored  // A mod had replaced it, and it's the clean game's again.
  | added
  | deleted

// A file in the library, by its mod's position and its path in that mod.
pub data Twin { mod: Size, path: Text }

// A folder that's deleted stands for all that was inside it, and one that's added is listed only if
// it's empty.
pub data Change {
  kind: Kind,
  path: Text,
  is_folder: Bool = false,
  replaces: Size? = none,  // the mod whose file was there, if it wasn't the clean game's
  twins: List<Twin> = [],  // the library's files with the same bytes as the new one
}

// Empty files are left out, since they're all alike.
fn find_twins(survey: Survey, plan: Plan) -> Map<Contents, List<Twin>> {
  var twins = Map<Contents, List<Twin>>()
  for _, entry in plan.personal.entries {
    if entry is :file(contents) and contents.size > 0 { twins[contents] = [] }
  }

  for index, whole in survey.whole_mods {
    for path, entry in whole {
      :file(contents) = entry else continue
      if edit twins.get(contents) is some(found) { found.push(Twin { mod: index, path }) }
    }
  }

  twins
}

// Returns the last mod to supply each file that the last layer replaces or deletes.
fn find_replaced_mods(survey: Survey, plan: Plan) -> Map<Text, Size> {
  var replaced = Map<Text, Size>()
  for index in plan.order {
    for path, entry in survey.library[index].layer.tree {
      is_changed = plan.personal.entries.has(path) or plan.personal.deleted.has(path)
      if is_changed and entry is not :folder { replaced[path] = index }
    }
  }

  replaced
}

// Returns the changes in order of their paths.
pub fn list_changes(survey: Survey, plan: Plan) -> List<Change> {
  modded = survey.modded(plan.order)
  personal = plan.personal
  twins = find_twins(survey, plan)
  replaced = find_replaced_mods(survey, plan)
  parents = Set.of(personal.entries.keys().flat_map(path => layers.folders_above(path)))

  var changes = List<Change>()
  for path, entry in personal.entries {
    is_folder = entry is :folder
    if parents.has(path) and modded.get(path) is none | some(:folder) { continue }

    kind: Kind = if survey.clean.tree.get(path) == entry {
      :restored
    } else if modded.has(path) {
      :edited
    } else {
      :added
    }

    var change = Change { kind, path, is_folder, replaces: replaced.get(path) }
    if kind is not :restored and entry is :file(contents) and twins.get(contents) is some(found) {
      change.twins = closest(found, path)
    }

    changes.push(change)
  }

  for path in personal.deleted {
    if layers.folders_above(path).any(above => personal.deleted.has(above)) { continue }
    is_folder = modded[path] is :folder
    changes.push(Change { kind: :deleted, path, is_folder, replaces: replaced.get(path) })
  }

  changes.sorted_by(change => change.path[..])
}

// Returns the twins at this very path, or else one from elsewhere.
fn closest(twins: [Twin], path: Str) -> List<Twin> {
  in_place = twins.filter(twin => twin.path == path)
  if in_place.is_empty() { copy twins.first_items(1) } else { in_place }
}
