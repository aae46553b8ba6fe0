// Splits a game folder into the clean game, mods in an order, and a last layer of everything else.
part proofs/planning

import ./choosing
import ./copies { Unpacked }
import ./detection { Mod, Verdict }
import ./evidence { Evidence, Overwrite }
import ./layers { Entry, Layer, Tracked, Tree, fits_a_disk }
import ./letter_case { Spellings }
import ./moves
import ./ordering { Contradiction }

// What --anywhere keeps beside the mods' layers: each mod whole, as it would be without the option,
// and the verdict on it.
pub data Search { whole_mods: List<Mod>, verdicts: List<Verdict> }

// What was found in the three folders that the player named. `library` has each mod as it's laid.
pub type Survey {
  pub readonly game: Tree,
  pub readonly clean: Tracked,
  pub readonly library: List<Mod>,
  pub readonly is_clean_respelled: Bool = false,
  pub readonly search: Search? = none,
}
  claim fits_a_disk(@game)
    and fits_a_disk(@clean.tree)
    and every mod in @library { fits_a_disk(mod.tree) }
  claim if @search is some(found) {
    found.verdicts.size == @library.size and every index, verdict in found.verdicts {
      detection.is_right(verdict, found.whole_mods, index, @clean.tree, @game, :anywhere)
    }
  }

pub fn Survey.whole_mods(self) -> [Mod] {
  if @search is some(found) { found.whole_mods } else { @library }
}

// The game has a file from this mod that neither the clean game nor any other mod has.
pub spec fn Survey.owns(self, index: Int, path: Text) -> Bool {
  if @search is some(found) {
    detection.owns(found.whole_mods, index, path, @clean.tree, @game, :anywhere)
  } else {
    detection.owns(@library, index, path, @clean.tree, @game, :at_top)
  }
}

// A mod that's left out is still judged along with the rest, so the files that it shares don't
// become another's own.
fn Survey.verdicts(self, left_out: Set<Text>) -> List<Verdict> {
  claim result.size == @library.size
  claim every index, verdict in result {
    if left_out.has(@library[index].name) {
      verdict is :left_out
    } else if verdict is :installed(path) {
      @owns(index, path)
    } else {
      every path: Text { not @owns(index, path) }
    }
  }

  judged = if @search is some(found) {
    found.verdicts
  } else {
    traces = detection.find_traces(@library, @clean.tree, @game, :at_top)
    List.filled_by(
      @library.size,
      index => traces[index].verdict(@library[index].tree, @game, :at_top),
    )
  }

  List.filled_by(@library.size, index => {
    if left_out.has(@library[index].name) { Verdict.left_out } else { judged[index] }
  })
}

// It's the scanned mod, but for the case of its paths, and knows where each entry was scanned.
pub spec fn is_respelled_from(mod: Mod, scanned: Mod, game: Tree) -> Bool {
  mod.name == scanned.name
    and letter_case.is_respelling(
      Tracked { tree: mod.tree, origins: mod.library_paths },
      scanned.tree,
      game,
    )
}

// The same, for the clean game.
pub spec fn Survey.has_respelled(self, scanned_clean: Tree) -> Bool {
  letter_case.is_respelling(@clean, scanned_clean, @game)
}

// Spells the names in the clean game and in the mods as the game does.
pub fn Survey.new(take game: Tree, clean: Tree, take library: List<Mod>) -> Survey {
  require layers.is_well_formed(game) and layers.is_well_formed(clean)
  require library.all(mod => layers.is_well_formed(mod.tree))
  claim result.game == old game and result.has_respelled(clean)
  claim result.is_clean_respelled == (result.clean.tree != clean) and result.search is none
  claim result.library.size == old library.size and every index, mod in result.library {
    is_respelled_from(mod, (old library)[index], result.game)
  }

  spellings = Spellings.of(game)
  for edit mod in library {
    respelled = spellings.respell(mod.tree)
    mod.tree = respelled.tree
    mod.library_paths = respelled.origins
  }

  // A folder that only joins another has no old path, so it's the trees that are compared.
  respelled_clean = spellings.respell(clean)
  is_clean_respelled = respelled_clean.tree != clean
  Survey { game, clean: respelled_clean, library, is_clean_respelled }
}

// It's the layer that its copies make of the scanned mod.
pub spec fn is_copied_from(mod: Mod, scanned: Mod) -> Bool {
  mod.name == scanned.name
    and copies.is_layer_of(
      Tracked { tree: mod.tree, origins: mod.library_paths },
      scanned.tree,
      mod.copies,
    )
}

// Looks for each mod in all of the game's folders, and lays it as it seems to have been copied.
pub fn Survey.anywhere(take game: Tree, clean: Tree, library: [Mod]) -> Survey {
  claim result.game == old game and result.has_respelled(clean)
  claim result.library.size == library.size
    and every index, mod in result.library { is_copied_from(mod, library[index]) }

  // Which files are a mod's own goes by all that was scanned, whatever is left out of the layers.
  claim every index in 0..library.size {
    every path: Text {
      result.owns(index, path)
        == detection.owns(library, index, path, result.clean.tree, result.game, :anywhere)
    }
  }

  at_top = Survey(game, clean, library)
  spellings = Spellings.of(at_top.game)
  proof respelling_keeps_owners(at_top, library, clean)
  traces = detection.find_traces(at_top.library, at_top.clean.tree, at_top.game, :anywhere)
  laid = List.filled_by(
    library.size,
    index => lay_out(library[index], traces[index].own_files, at_top.clean.tree, spellings),
  )
  verdicts = List.filled_by(
    library.size,
    index => traces[index].verdict(laid[index].tree, at_top.game, :anywhere),
  )
  Survey { ..at_top, library: laid, search: Search { whole_mods: at_top.library, verdicts } }
}

fn lay_out(mod: Mod, own_files: Set<Text>, clean: Tree, spellings: Spellings) -> Mod {
  claim is_copied_from(result, mod) and fits_a_disk(result.tree)

  unpacked = Unpacked.of(mod.tree)
  chosen = choosing.choose_copies(unpacked, own_files, clean, spellings)
  Tracked { tree, origins } = unpacked.layer(chosen, spellings)
  Mod { name: mod.name, tree, library_paths: origins, copies: chosen }
}

// Respelling hides no file that's shared, and a mod keeps each file of its own.
pub proof fn respelling_keeps_owners(survey: Survey, scanned: [Mod], scanned_clean: Tree) {
  require survey.has_respelled(scanned_clean)
  require survey.library.size == scanned.size
    and every index, mod in survey.library { is_respelled_from(mod, scanned[index], survey.game) }
  claim every index, mod in survey.library {
    every path: Text {
      every entry: Entry {
        detection.holds(mod.tree, path, entry, :any_folder)
          == detection.holds(scanned[index].tree, path, entry, :any_folder)
      }
    }
  }

  claim every path: Text {
    every entry: Entry {
      detection.holds(survey.clean.tree, path, entry, :same_folder)
          == detection.holds(scanned_clean, path, entry, :same_folder)
        and detection.holds(survey.clean.tree, path, entry, :any_folder)
          == detection.holds(scanned_clean, path, entry, :any_folder)
    }
  }

  claim every index in 0..scanned.size {
    every path: Text {
      if detection.owns(scanned, index, path, scanned_clean, survey.game, :at_top) {
        detection.owns(survey.library, index, path, survey.clean.tree, survey.game, :at_top)
      }
    }
  }
}

// Mods are given by their positions in the library.
pub data Plan {
  verdicts: List<Verdict>,  // one for each mod in the library
  order: List<Size>,        // the installed mods, the earliest first
  overwrites: List<Overwrite>,
  contradictions: List<Contradiction>,
  personal: Layer,
}

// The clean game and then these mods, as layers.
pub spec fn Survey.stack(self, order: [Size]) -> [Layer] {
  [Layer { entries: @clean.tree }] + order.map(index => Layer { entries: @tree_of(index) })
}

spec fn Survey.tree_of(self, index: Int) -> Tree {
  if 0 <= index < @library.size { @library[index].tree } else { @clean.tree }
}

// Returns the clean game with these mods laid over it in turn.
pub fn Survey.modded(self, order: [Size]) -> Tree {
  claim every path: Text { result.get(path) == layers.laid(@stack(order), path) }

  var tree = @clean.tree
  for at, index in order {
    invariant fits_a_disk(tree)
    invariant every path: Text { tree.get(path) == layers.laid(@stack(order[..at]), path) }

    Layer { entries: @library[index].tree }.lay_over(edit tree)
  }

  tree
}

// `left_out` has the names of the mods that the player says aren't installed.
pub fn make_plan(survey: Survey, left_out: Set<Text> = Set()) -> Plan {
  // The layers reproduce the game, whatever was detected and however it was ordered.
  claim result.personal.laid_over(survey.modded(result.order)) == survey.game
  claim every path: Text {
    layers.laid(survey.stack(result.order) + [result.personal], path) == survey.game.get(path)
  }

  // Each mod in the order is there on a file that it shares with no other.
  claim every index in result.order {
    result.verdicts[index] is :installed(path) and survey.owns(index, path)
  }

  // That file isn't one that the game could have written just by creating it.
  claim every index in result.order {
    result.verdicts[index] is :installed(path)
      and if survey.game.get(path) is some(:file(contents)) and contents.size == 0 {
        survey.clean.tree.get(path) is some(:file(original)) and original.size > 0
      }
  }

  // A mod that's left out is never in the order.
  claim every index in result.order { not left_out.has(survey.library[index].name) }

  // Each other mod that has such a file is in the order, and no mod is there twice.
  claim every index, mod in survey.library {
    every path: Text {
      if survey.owns(index, path) and not left_out.has(mod.name) { result.order.has(index) }
    }
  }

  claim every index in result.order { result.order.count_of(index) == 1 }

  // The order explains each overwrite among its mods, unless that's part of a real contradiction.
  claim evidence.are_the_overwrites(result.overwrites, survey.library, result.order, survey.game)
  claim ordering.accounts_for(result.order, result.contradictions, result.overwrites)

  // So a file that's in the game just as one of those mods has it isn't put down to the player,
  // unless it's shown as overruled.
  claim every path, entry in result.personal.entries {
    every index in result.order {
      entry is :folder
        or survey.library[index].tree.get(path) != entry
        or any each in result.contradictions { result.overwrites[each.overruled].paths.has(path) }
    }
  }

  // Where the evidence conflicts, the player can't explain more of it by moving one mod.
  claim moves.no_move_helps(result.order, result.overwrites)

  library = survey.library
  everything = List<Size>.filled_by(library.size, index => index)
  verdicts = survey.verdicts(left_out)
  installed = everything.filter(index => verdicts[index] is :installed(_))
  Evidence { overwrites, hints } = evidence.gather(library, installed, survey.game)
  found = ordering.find_order(library.size, overwrites, hints)
  order = found.order.filter(index => verdicts[index] is :installed(_))
  prove every index: Size { order.has(index) == installed.has(index) }
  prove evidence.are_the_overwrites(overwrites, library, order, survey.game)
  proof installed_mods_suffice(survey, found.order, overwrites, installed, verdicts)
  prove ordering.accounts_for(order, found.contradictions, overwrites)
  prove moves.no_move_helps(order, overwrites)
  prove every path, entry in survey.game {
    every index in order {
      if library[index].tree.get(path) == entry {
        layers.laid(survey.stack(order), path) == entry
          or any each in found.contradictions { overwrites[each.overruled].paths.has(path) }
      }
    }
  } by {
    winner_is_laid(survey, order, overwrites, found.contradictions, path)
  }

  personal = layers.difference(survey.modded(order), survey.game)
  Plan { verdicts, order, overwrites, contradictions: found.contradictions, personal }
}
