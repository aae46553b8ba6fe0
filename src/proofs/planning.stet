// Why the mods' layers supply each file whose overwrite the order explains.
part of planning

// The mods that aren't installed have no part in any overwrite, so they can be left out.
proof fn installed_mods_suffice(
  survey: Survey,
  order: [Size],
  overwrites: [Overwrite],
  installed: [Size],
  verdicts: [Verdict],
) {
  require evidence.are_the_overwrites(overwrites, survey.library, installed, survey.game)
  require every index in installed { is_installed(verdicts, index) }
  require moves.no_move_helps(order, overwrites)
  claim moves.no_move_helps(order.filter(index => is_installed(verdicts, index)), overwrites)
  claim every overwrite in overwrites {
    if evidence.explains(order, overwrite) {
      evidence.explains(order.filter(index => is_installed(verdicts, index)), overwrite)
    }
  }

  moves.filter_opens_no_move(order, overwrites, index => is_installed(verdicts, index))
}

spec fn is_installed(verdicts: [Verdict], index: Size) -> Bool {
  verdicts.get(index) is some(:installed(_))
}

proof fn last_winner_stays(survey: Survey, order: [Size], at: Int, path: Text) {
  require every index in order { index < survey.library.size }
  require 0 <= at < order.size
    and evidence.wins(survey.library[order[at]].layer.tree, path, survey.game)
  require every later in at + 1..order.size {
    not evidence.loses(survey.library[order[later]].layer.tree, path, survey.game)
  }

  decreases order.size
  claim layers.laid(survey.stack(order), path) == survey.game.get(path)

  earlier = order[..order.size - 1]
  if at < earlier.size { last_winner_stays(survey, earlier, at, path) }
}

proof fn winner_is_laid(
  survey: Survey,
  order: [Size],
  overwrites: [Overwrite],
  contradictions: [Contradiction],
  path: Text,
) {
  require every index in order { index < survey.library.size }
  require evidence.are_the_overwrites(overwrites, survey.library, order, survey.game)
  require ordering.accounts_for(order, contradictions, overwrites)
  claim if any index in order {
    evidence.wins(survey.library[index].layer.tree, path, survey.game)
  } {
    layers.laid(survey.stack(order), path) == survey.game.get(path)
      or any each in contradictions { overwrites[each.overruled].paths.has(path) }
  }

  prove every at, index in order {
    if evidence.wins(survey.library[index].layer.tree, path, survey.game)
        and every later in at + 1..order.size {
          not evidence.loses(survey.library[order[later]].layer.tree, path, survey.game)
        } {
      layers.laid(survey.stack(order), path) == survey.game.get(path)
    }
  } by {
    last_winner_stays(survey, order, at, path)
  }

  prove every overwrite in overwrites {
    if overwrite.paths.has(path) and evidence.explains(order, overwrite) {
      layers.laid(survey.stack(order), path) == survey.game.get(path)
    }
  }
}
