// Works out which of the library's mods the game has, and how each would be laid over it.
import ./choosing
import ./copies { Unpacked }
import ./detection { Mod, Verdict }
import ./layers { Entry, Layer, Tracked, Tree, fits_a_disk }
import ./letter_case { Spellings }

// What --anywhere keeps beside the mods' layers: each mod whole, as it would be without the option,
// and the verdict on it.
pub data Search { whole_mods: List<Mod>, verdicts: List<Verdict> }

// What was found in the three folders that the player named. `library` has each mod as it's laid.
pub type Survey {
  pub readonly game: Tree,
  pub readonly clean: Tracked,
  pub readonly library: List<Mod>,
  pub readonly is_clean_respelled: Bool = false,
  pub readonly search: Search? = none,
}
  claim fits_a_disk(@game)
    and fits_a_disk(@clean.tree)
    and every mod in @library { fits_a_disk(mod.tree) }
  claim if @search is some(found) {
    found.verdicts.size == @library.size and every index, verdict in found.verdicts {
      detection.is_right(verdict, found.whole_mods, index, @clean.tree, @game, :anywhere)
    }
  }

pub fn Survey.whole_mods(self) -> [Mod] {
  if @search is some(found) { found.whole_mods } else { @library }
}

// The game has a file from this mod that neither the clean game nor any other mod has.
pub spec fn Survey.owns(self, index: Int, path: Text) -> Bool {
  if @search is some(found) {
    detection.owns(found.whole_mods, index, path, @clean.tree, @game, :anywhere)
  } else {
    detection.owns(@library, index, path, @clean.tree, @game, :at_top)
  }
}

// A mod that's left out is still judged along with the rest, so the files that it shares don't
// become another's own.
pub fn Survey.verdicts(self, left_out: Set<Text>) -> List<Verdict> {
  claim result.size == @library.size
  claim every index, verdict in result {
    if left_out.has(@library[index].name) {
      verdict is :left_out
    } else if verdict is :installed(path) {
      @owns(index, path)
    } else {
      every path: Text { not @owns(index, path) }
    }
  }

  judged = if @search is some(found) {
    found.verdicts
  } else {
    traces = detection.find_traces(@library, @clean.tree, @game, :at_top)
    List.filled_by(
      @library.size,
      index => traces[index].verdict(@library[index].tree, @game, :at_top),
    )
  }

  List.filled_by(@library.size, index => {
    if left_out.has(@library[index].name) { Verdict.left_out } else { judged[index] }
  })
}

// It's the scanned mod, but for the case of its paths, and knows where each entry was scanned.
pub spec fn is_respelled_from(mod: Mod, scanned: Mod, game: Tree) -> Bool {
  mod.name == scanned.name
    and letter_case.is_respelling(
      Tracked { tree: mod.tree, origins: mod.library_paths },
      scanned.tree,
      game,
    )
}

// The same, for the clean game.
pub spec fn Survey.has_respelled(self, scanned_clean: Tree) -> Bool {
  letter_case.is_respelling(@clean, scanned_clean, @game)
}

// Spells the names in the clean game and in the mods as the game does.
pub fn Survey.new(take game: Tree, clean: Tree, take library: List<Mod>) -> Survey {
  require layers.is_well_formed(game) and layers.is_well_formed(clean)
  require library.all(mod => layers.is_well_formed(mod.tree))
  claim result.game == old game and result.has_respelled(clean)
  claim result.is_clean_respelled == (result.clean.tree != clean) and result.search is none
  claim result.library.size == old library.size and every index, mod in result.library {
    is_respelled_from(mod, (old library)[index], result.game)
  }

  spellings = Spellings.of(game)
  for edit mod in library {
    respelled = spellings.respell(mod.tree)
    mod.tree = respelled.tree
    mod.library_paths = respelled.origins
  }

  // A folder that only joins another has no old path, so it's the trees that are compared.
  respelled_clean = spellings.respell(clean)
  is_clean_respelled = respelled_clean.tree != clean
  Survey { game, clean: respelled_clean, library, is_clean_respelled }
}

// It's the layer that its copies make of the scanned mod.
pub spec fn is_copied_from(mod: Mod, scanned: Mod) -> Bool {
  mod.name == scanned.name
    and copies.is_layer_of(
      Tracked { tree: mod.tree, origins: mod.library_paths },
      scanned.tree,
      mod.copies,
    )
}

// Looks for each mod in all of the game's folders, and lays it as it seems to have been copied.
pub fn Survey.anywhere(take game: Tree, clean: Tree, library: [Mod]) -> Survey {
  claim result.game == old game and result.has_respelled(clean)
  claim result.library.size == library.size
    and every index, mod in result.library { is_copied_from(mod, library[index]) }

  // Which files are a mod's own goes by all that was scanned, whatever is left out of the layers.
  claim every index in 0..library.size {
    every path: Text {
      result.owns(index, path)
        == detection.owns(library, index, path, result.clean.tree, result.game, :anywhere)
    }
  }

  at_top = Survey(game, clean, library)
  spellings = Spellings.of(at_top.game)
  proof respelling_keeps_owners(at_top, library, clean)
  traces = detection.find_traces(at_top.library, at_top.clean.tree, at_top.game, :anywhere)
  laid = List.filled_by(
    library.size,
    index => lay_out(library[index], traces[index].own_files, at_top.clean.tree, spellings),
  )
  verdicts = List.filled_by(
    library.size,
    index => traces[index].verdict(laid[index].tree, at_top.game, :anywhere),
  )
  Survey { ..at_top, library: laid, search: Search { whole_mods: at_top.library, verdicts } }
}

fn lay_out(mod: Mod, own_files: Set<Text>, clean: Tree, spellings: Spellings) -> Mod {
  claim is_copied_from(result, mod) and fits_a_disk(result.tree)

  unpacked = Unpacked.of(mod.tree)
  chosen = choosing.choose_copies(unpacked, own_files, clean, spellings)
  Tracked { tree, origins } = unpacked.layer(chosen, spellings)
  Mod { name: mod.name, tree, library_paths: origins, copies: chosen }
}

// Respelling hides no file that's shared, and a mod keeps each file of its own.
pub proof fn respelling_keeps_owners(survey: Survey, scanned: [Mod], scanned_clean: Tree) {
  require survey.has_respelled(scanned_clean)
  require survey.library.size == scanned.size
    and every index, mod in survey.library { is_respelled_from(mod, scanned[index], survey.game) }
  claim every index, mod in survey.library {
    every path: Text {
      every entry: Entry {
        detection.holds(mod.tree, path, entry, :any_folder)
          == detection.holds(scanned[index].tree, path, entry, :any_folder)
      }
    }
  }

  claim every path: Text {
    every entry: Entry {
      detection.holds(survey.clean.tree, path, entry, :same_folder)
          == detection.holds(scanned_clean, path, entry, :same_folder)
        and detection.holds(survey.clean.tree, path, entry, :any_folder)
          == detection.holds(scanned_clean, path, entry, :any_folder)
    }
  }

  claim every index in 0..scanned.size {
    every path: Text {
      if detection.owns(scanned, index, path, scanned_clean, survey.game, :at_top) {
        detection.owns(survey.library, index, path, survey.clean.tree, survey.game, :at_top)
      }
    }
  }
}

// The clean game and then these mods, as layers.
pub spec fn Survey.stack(self, order: [Size]) -> [Layer] {
  [Layer { entries: @clean.tree }] + order.map(index => Layer { entries: @tree_of(index) })
}

spec fn Survey.tree_of(self, index: Int) -> Tree {
  if 0 <= index < @library.size { @library[index].tree } else { @clean.tree }
}

// Returns the clean game with these mods laid over it in turn.
pub fn Survey.modded(self, order: [Size]) -> Tree {
  claim every path: Text { result.get(path) == layers.laid(@stack(order), path) }

  var tree = @clean.tree
  for at, index in order {
    invariant fits_a_disk(tree)
    invariant every path: Text { tree.get(path) == layers.laid(@stack(order[..at]), path) }

    Layer { entries: @library[index].tree }.lay_over(edit tree)
  }

  tree
}
