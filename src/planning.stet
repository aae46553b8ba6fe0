// Splits a game folder into the clean game, mods in an order, and a last layer of everything else.
part proofs/planning

import ./detection { Verdict }
import ./evidence { Evidence, Overwrite }
import ./layers { Layer }
import ./moves
import ./ordering { Contradiction }
import ./surveying { Survey }

// Mods are given by their positions in the library.
pub data Plan {
  verdicts: List<Verdict>,  // one for each mod in the library
  order: List<Size>,        // the installed mods, the earliest first
  overwrites: List<Overwrite>,
  contradictions: List<Contradiction>,
  personal: Layer,
}

// A mod that's left out was still judged along with the rest, so the files that it shares don't
// become another's own.
fn leave_out(survey: Survey, left_out: Set<Text>) -> List<Verdict> {
  claim result.size == survey.library.size
  claim every index, verdict in result {
    if left_out.has(survey.library[index].name) {
      verdict is :left_out
    } else if verdict is :installed(path) {
      survey.owns(index, path)
    } else {
      every path: Text { not survey.owns(index, path) }
    }
  }

  List.filled_by(survey.library.size, index => {
    if left_out.has(survey.library[index].name) { Verdict.left_out } else { survey.verdicts[index] }
  })
}

// `left_out` has the names of the mods that the player says aren't installed.
pub fn make_plan(survey: Survey, left_out: Set<Text> = Set()) -> Plan {
  // The layers reproduce the game, whatever was detected and however it was ordered.
  claim result.personal.laid_over(survey.modded(result.order)) == survey.game
  claim every path: Text {
    layers.laid(survey.stack(result.order) + [result.personal], path) == survey.game.get(path)
  }

  // Each mod in the order is there on a file that it shares with no other.
  claim every index in result.order {
    result.verdicts[index] is :installed(path) and survey.owns(index, path)
  }

  // That file isn't one that the game could have written just by creating it.
  claim every index in result.order {
    result.verdicts[index] is :installed(path)
      and if survey.game.get(path) is some(:file(contents)) and contents.size == 0 {
        survey.clean.tree.get(path) is some(:file(original)) and original.size > 0
      }
  }

  // A mod that's left out is never in the order.
  claim every index in result.order { not left_out.has(survey.library[index].name) }

  // Each other mod that has such a file is in the order, and no mod is there twice.
  claim every index, mod in survey.library {
    every path: Text {
      if survey.owns(index, path) and not left_out.has(mod.name) { result.order.has(index) }
    }
  }

  claim every index in result.order { result.order.count_of(index) == 1 }

  // The order explains each overwrite among its mods, unless that's part of a real contradiction.
  claim evidence.are_the_overwrites(result.overwrites, survey.library, result.order, survey.game)
  claim ordering.accounts_for(result.order, result.contradictions, result.overwrites)

  // So a file that's in the game just as one of those mods has it isn't put down to the player,
  // unless it's shown as overruled.
  claim every path, entry in result.personal.entries {
    every index in result.order {
      entry is :folder
        or survey.library[index].layer.tree.get(path) != entry
        or any each in result.contradictions { result.overwrites[each.overruled].paths.has(path) }
    }
  }

  // Where the evidence conflicts, the player can't explain more of it by moving one mod.
  claim moves.no_move_helps(result.order, result.overwrites)

  library = survey.library
  everything = List<Size>.filled_by(library.size, index => index)
  verdicts = leave_out(survey, left_out)
  installed = everything.filter(index => verdicts[index] is :installed(_))
  Evidence { overwrites, hints } = evidence.gather(library, installed, survey.game)
  found = ordering.find_order(library.size, overwrites, hints)
  order = found.order.filter(index => verdicts[index] is :installed(_))
  prove every index: Size { order.has(index) == installed.has(index) }
  prove evidence.are_the_overwrites(overwrites, library, order, survey.game)
  proof installed_mods_suffice(survey, found.order, overwrites, installed, verdicts)
  prove ordering.accounts_for(order, found.contradictions, overwrites)
  prove moves.no_move_helps(order, overwrites)
  prove every path, entry in survey.game {
    every index in order {
      if library[index].layer.tree.get(path) == entry {
        layers.laid(survey.stack(order), path) == entry
          or any each in found.contradictions { overwrites[each.overruled].paths.has(path) }
      }
    }
  } by {
    winner_is_laid(survey, order, overwrites, found.contradictions, path)
  }

  personal = layers.difference(survey.modded(order), survey.game)
  Plan { verdicts, order, overwrites, contradictions: found.contradictions, personal }
}
