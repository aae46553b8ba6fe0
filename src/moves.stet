// Improves an order of mods by moving one at a time.
part proofs/moves

import ./evidence { Overwrite, explains }

pub spec fn files_explained(order: [Size], overwrites: [Overwrite]) -> Int {
  overwrites.sum(overwrite => if explains(order, overwrite) { overwrite.paths.size } else { 0 })
}

// The order with this mod moved to a gap, of which 0 is before all mods and `order.size` after all.
pub spec fn moved(order: [Size], mod: Size, gap: Int) -> [Size] {
  require 0 <= gap <= order.size

  order[..gap].filter(each => each != mod) + [mod] + order[gap..].filter(each => each != mod)
}

pub spec fn is_well_placed(mod: Size, order: [Size], overwrites: [Overwrite]) -> Bool {
  every gap in 0..=order.size {
    files_explained(moved(order, mod, gap), overwrites) <= files_explained(order, overwrites)
  }
}

pub spec fn no_move_helps(order: [Size], overwrites: [Overwrite]) -> Bool {
  every mod in order { is_well_placed(mod, order, overwrites) }
}

// An order of all the mods, with the gap that follows each one.
pub type Lineup { pub readonly order: List<Size>, gap_after: List<Size> }
  claim are_places(@gap_after, @order)

pub fn Lineup.of(take order: List<Size>, mod_count: Size) -> Lineup {
  proved require every mod: Size { order.has(mod) == (mod < mod_count) }
  claim result.order == old order and result.gap_after.size == mod_count

  var gap_after = List<Size>.filled(mod_count, 0)
  for at, mod in order { gap_after[mod] = at + 1 }
  Lineup { order, gap_after }
}

// Returns the first gap that's after all of these mods, apart from one that's being moved.
fn Lineup.gap_after_all(self, mods: [Size], moving: Size? = none) -> Size {
  claim is_gap_after_all(result, @order, mods, moving)
    and every mod in mods { mod == moving or @order.has(mod) }

  var gap: Size = 0
  for mod in mods {
    if mod != moving { gap = max(gap, @gap_after[mod]) }
  }

  gap
}

pub fn Lineup.is_explaining(self, overwrite: Overwrite) -> Bool {
  claim result == explains(@order, overwrite)

  @gap_after_all(overwrite.winners) > @gap_after_all(overwrite.losers)
}

// Returns the gaps that the mod can be moved to, for the order to explain this overwrite. They're
// from the first number up to, but not including, the second.
fn Lineup.gaps_explaining(self, overwrite: Overwrite, mod: Size) -> (Size, Size) {
  proved require overwrite.winners.has(mod) or overwrite.losers.has(mod)
  claim result.0 <= result.1 <= @order.size + 1
  claim every gap in 0..=@order.size {
    explains(moved(@order, mod, gap), overwrite) == (result.0 <= gap < result.1)
  }

  won = @gap_after_all(overwrite.winners, mod)
  lost = @gap_after_all(overwrite.losers, mod)
  prove every gap in 0..=@order.size {
    explains(moved(@order, mod, gap), overwrite)
      == if overwrite.losers.has(mod) {
        won > lost and gap < won
      } else {
        won > lost or gap >= lost
      }
  } by {
    move_explains(@order, overwrite, mod, gap, won, lost)
  }

  if overwrite.losers.has(mod) {
    (0, if won > lost { won } else { 0 })
  } else {
    (if won > lost { 0 } else { lost }, @order.size + 1)
  }
}

// Returns, for each gap, how many files of the mod's own overwrites are explained if it goes there.
fn Lineup.scores(self, mod: Size, own: [Size], overwrites: [Overwrite]) -> List<Int> {
  proved require every rule in own { rule < overwrites.size and is_part_of(mod, overwrites[rule]) }
  claim result.size == @order.size + 1
  claim every gap, score in result {
    score == own.sum(rule => files_in(moved(@order, mod, gap), overwrites, rule))
  }

  // How much each gap's score differs from the one before.
  var steps = List.filled(@order.size + 2, 0)
  for at, rule in own {
    invariant every gap in 0..=@order.size {
      steps[..gap + 1].sum()
        == own[..at].sum(each => files_in(moved(@order, mod, gap), overwrites, each))
    }

    (start, end) = @gaps_explaining(overwrites[rule], mod)
    steps[start] += overwrites[rule].paths.size
    steps[end] -= overwrites[rule].paths.size
  }

  var scores = List<Int>(), score = 0
  for gap in 0..@order.size + 1 {
    invariant scores.size == gap and score == steps[..gap].sum()

    score += steps[gap]
    scores.push(score)
  }

  scores
}

// Returns the gap with the best score. To settle a tie, the mod goes past a loser of its overwrites
// only if that one is earlier by name.
fn Lineup.best_gap(self, mod: Size, scores: [Int], losers: Set<Size>) -> Size {
  proved require scores.size == @order.size + 1
  claim result < scores.size and every score in scores { score <= scores[result] }

  var best: Size = 0
  for gap in 1..scores.size {
    passed = @order[gap - 1]
    wins_tie = scores[gap] == scores[best] and passed < mod and losers.has(passed)
    if scores[gap] > scores[best] or wins_tie { best = gap }
  }

  best
}

// Returns the best gap for this mod, if more files are explained with it there.
fn Lineup.better_gap(self, mod: Size, own: [Size], overwrites: [Overwrite]) -> Size? {
  proved require mod < @gap_after.size and own == rules_of(mod, overwrites, overwrites.size)
  claim if result is some(gap) {
    gap <= @order.size
      and files_explained(moved(@order, mod, gap), overwrites) > files_explained(@order, overwrites)
  } else {
    is_well_placed(mod, @order, overwrites)
  }

  prove every gap in 0..=@order.size {
    files_explained(moved(@order, mod, gap), overwrites) - files_explained(@order, overwrites)
      == own.sum(rule => files_in(moved(@order, mod, gap), overwrites, rule))
        - own.sum(rule => files_in(@order, overwrites, rule))
  } by {
    only_own_rules_change(@order, mod, gap, overwrites)
  }

  // Most mods have nothing to gain, and needn't have every gap scored.
  if own.all(rule => @is_explaining(overwrites[rule])) { return none }
  scores = @scores(mod, own, overwrites)
  proof staying_changes_nothing(@order, mod, @gap_after[mod], overwrites)
  if scores.all(score => score <= scores[@gap_after[mod]]) { return none }
  @best_gap(mod, scores, Set.of(own.flat_map(rule => copy overwrites[rule].losers)))
}

fn Lineup.move(edit self, mod: Size, gap: Size) {
  proved require mod < @gap_after.size and gap <= @order.size
  claim @order == moved(old @order, mod, gap) and @gap_after.size == old @gap_after.size

  before = @order[..gap].filter(each => each != mod)
  after = @order[gap..].filter(each => each != mod)
  self = Lineup.of(before + [mod] + after, @gap_after.size)
}

// Returns, for each mod, the positions of the overwrites that it won or lost.
fn rules_by_mod(overwrites: [Overwrite], mod_count: Size) -> List<List<Size>> {
  claim result.size == mod_count
  claim every mod in 0..mod_count { result[mod] == rules_of(mod, overwrites, overwrites.size) }

  var rules = List.filled(mod_count, List<Size>())
  for rule, overwrite in overwrites {
    mods = overwrite.winners + overwrite.losers
    for at, mod in mods {
      invariant every each in 0..mod_count {
        rules[each]
          == rules_of(each, overwrites, if mods[..at].has(each) { rule + 1 } else { rule })
      }

      if rules[mod].last() != rule { rules[mod].push(rule) }
    }
  }

  rules
}

// Moves mods, trying them by name, for as long as that explains more files. Returns whether it did.
pub fn Lineup.improve(edit self, overwrites: [Overwrite]) -> Bool {
  claim no_move_helps(@order, overwrites)
  claim if result {
    files_explained(@order, overwrites) > files_explained(old @order, overwrites)
  } else {
    @order == old @order
  }

  rules = rules_by_mod(overwrites, @gap_after.size)
  var has_moved = false
  loop {
    invariant @gap_after.size == rules.size

    // Every move explains more files, so the order is either better or as it was.
    invariant if has_moved {
      files_explained(@order, overwrites) > files_explained(old @order, overwrites)
    } else {
      @order == old @order
    }

    var is_settled = true
    for mod, own in rules {
      invariant if has_moved or not is_settled {
        files_explained(@order, overwrites) > files_explained(old @order, overwrites)
      } else {
        @order == old @order
      }

      invariant if is_settled {
        every each in 0..mod { is_well_placed(each, @order, overwrites) }
      }

      gap = @better_gap(mod, own, overwrites) else continue
      @move(mod, gap)
      is_settled = false
    }

    if is_settled { return has_moved }
    has_moved = true
  }
}

// Leaving out mods that have no part in any overwrite opens up no move.
pub proof fn filter_opens_no_move(
  order: [Size],
  overwrites: [Overwrite],
  is_kept: fn(Size) -> Bool,
) {
  require no_move_helps(order, overwrites)
  require every overwrite in overwrites {
    (every mod in overwrite.winners { is_kept(mod) })
      and every mod in overwrite.losers { is_kept(mod) }
  }

  claim no_move_helps(order.filter(is_kept), overwrites)

  prove every mod in order.filter(is_kept) {
    every gap in 0..=order.filter(is_kept).size {
      files_explained(moved(order.filter(is_kept), mod, gap), overwrites)
        <= files_explained(order.filter(is_kept), overwrites)
    }
  } by {
    wide = gap_before_filter(order, gap, is_kept)
    move_commutes_with_filter(order, mod, wide, is_kept)
    filter_explains_as_many(moved(order, mod, wide), overwrites, is_kept)
  }
}
