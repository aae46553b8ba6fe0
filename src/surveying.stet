// Works out which of the library's mods the game has, and how each would be laid over it.
part proofs/surveying

import ./choosing
import ./copies { Copies, Unpacked }
import ./detection { Reach, Verdict }
import ./layers { Entry, Layer, Tracked, Tree, fits_a_disk }
import ./letter_case { Spellings, is_respelling }
import ./scanning { Scan, ScannedMod, Unread }

// A mod as it's laid on the game's top, in the game's case. The layer's origins are its paths in
// the library.
pub data LaidMod { name: Text, layer: Tracked, copies: Copies }

// What a scan shows, once its names are spelled as the game spells them. The three lists go by the
// mods' positions in the library.
pub type Survey {
  pub readonly reach: Reach,
  pub readonly game: Tree,
  pub readonly clean: Tracked,
  pub readonly is_clean_respelled: Bool,
  pub readonly whole_mods: List<Tree>,  // each with all of its folders, even those that aren't laid
  pub readonly library: List<LaidMod>,
  pub readonly verdicts: List<Verdict>,
  pub readonly unread: Unread,
}
  claim fits_a_disk(@game)
    and fits_a_disk(@clean.tree)
    and every mod in @library { fits_a_disk(mod.layer.tree) }
  claim @whole_mods.size == @library.size and @verdicts.size == @library.size
  claim every index, verdict in @verdicts {
    detection.is_right(verdict, @whole_mods, index, @clean.tree, @game, @reach)
  }

  // Without --anywhere, a mod is laid whole.
  claim if @reach is :at_top {
    every index, mod in @library { mod.layer.tree == @whole_mods[index] }
  }

// The game has a file from this mod that neither the clean game nor any other mod has.
pub spec fn Survey.owns(self, index: Int, path: Text) -> Bool {
  detection.owns(@whole_mods, index, path, @clean.tree, @game, @reach)
}

// At the top, it's the scanned mod but for the case of its paths. Anywhere, it's the layer that its
// copies make of the scanned mod.
pub spec fn is_laid_from(mod: LaidMod, scanned: ScannedMod, game: Tree, reach: Reach) -> Bool {
  mod.name == scanned.name and match reach {
    :at_top => is_respelling(mod.layer, scanned.tree, game)
    :anywhere => copies.is_layer_of(mod.layer, scanned.tree, mod.copies)
  }
}

pub fn Survey.new(take scan: Scan, reach: Reach) -> Survey {
  require layers.is_well_formed(scan.game) and layers.is_well_formed(scan.clean)
  require scan.library.all(mod => layers.is_well_formed(mod.tree))
  claim result.reach == reach and result.game == old scan.game
  claim is_respelling(result.clean, old scan.clean, result.game)
  claim result.is_clean_respelled == (result.clean.tree != old scan.clean)
  claim result.library.size == old scan.library.size and every index, mod in result.library {
    is_laid_from(mod, (old scan).library[index], result.game, reach)
  }

  claim keeps_owners(old scan, result.clean.tree, result.whole_mods)

  // Which files are a mod's own goes by all that was scanned, whatever is left out of the layers.
  claim if reach is :anywhere {
    every index in 0..result.library.size {
      every path: Text {
        result.owns(index, path)
          == detection.owns(trees_of(old scan), index, path, result.clean.tree, result.game, reach)
      }
    }
  }

  spellings = Spellings.of(scan.game)
  clean = spellings.respell(scan.clean)
  respelled = scan.library.map(mod => spellings.respell(mod.tree))
  whole_mods = respelled.map(mod => copy mod.tree)
  proof respelling_keeps_owners(scan, clean, respelled, whole_mods)
  traces = detection.find_traces(whole_mods, clean.tree, scan.game, reach)

  var library = List<LaidMod>()
  for index, whole in take respelled {
    mod = scan.library[index]
    library.push(match reach {
      :at_top => LaidMod { name: mod.name, layer: whole, copies: copies.top_to_top() }
      :anywhere => lay_as_copied(mod, traces[index].own_files, clean.tree, spellings)
    })
  }

  verdicts = List.filled_by(
    library.size,
    index => traces[index].verdict(library[index].layer.tree, scan.game),
  )

  // A folder that only joins another has no origin, so it's the trees that are compared.
  is_clean_respelled = clean.tree != scan.clean
  Survey {
    reach,
    game: scan.game,
    clean,
    is_clean_respelled,
    whole_mods,
    library,
    verdicts,
    unread: scan.unread,
  }
}

// Lays the mod's folders where they seem to have been copied.
fn lay_as_copied(
  mod: ScannedMod,
  own_files: Set<Text>,
  clean: Tree,
  spellings: Spellings,
) -> LaidMod {
  claim is_laid_from(result, mod, spellings.game, :anywhere) and fits_a_disk(result.layer.tree)

  unpacked = Unpacked.of(mod.tree)
  chosen = choosing.choose_copies(unpacked, own_files, clean, spellings)
  LaidMod { name: mod.name, layer: unpacked.layer(chosen, spellings), copies: chosen }
}

// The clean game and then these mods, as layers.
pub spec fn Survey.stack(self, order: [Size]) -> [Layer] {
  [Layer { entries: @clean.tree }] + order.map(index => Layer { entries: @tree_of(index) })
}

spec fn Survey.tree_of(self, index: Int) -> Tree {
  if 0 <= index < @library.size { @library[index].layer.tree } else { @clean.tree }
}

// Returns the clean game with these mods laid over it in turn.
pub fn Survey.modded(self, order: [Size]) -> Tree {
  claim every path: Text { result.get(path) == layers.laid(@stack(order), path) }

  var tree = @clean.tree
  for at, index in order {
    invariant fits_a_disk(tree)
    invariant every path: Text { tree.get(path) == layers.laid(@stack(order[..at]), path) }

    Layer { entries: @library[index].layer.tree }.lay_over(edit tree)
  }

  tree
}
