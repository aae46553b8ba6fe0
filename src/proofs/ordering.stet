// Why a placement gets stuck just when no order keeps its rules.
part of ordering

// `won_by` lists, for each mod, its wins among the first `count` rules.
spec fn lists_wins(won_by: [List<Size>], overwrites: [Overwrite], count: Int) -> Bool {
  0 <= count <= overwrites.size
    and (every rule in 0..count {
      every mod in overwrites[rule].winners { mod < won_by.size }
    })
    and every mod in 0..won_by.size {
      every rule: Size {
        won_by[mod].count_of(rule)
          == if rule < count { overwrites[rule].winners.count_of(mod) } else { 0 }
      }
    }
}

spec fn lists_losses(lost_by: [List<Size>], overwrites: [Overwrite], count: Int) -> Bool {
  0 <= count <= overwrites.size
    and (every rule in 0..count {
      every mod in overwrites[rule].losers { mod < lost_by.size }
    })
    and every mod in 0..lost_by.size {
      every rule: Size {
        lost_by[mod].count_of(rule)
          == if rule < count { overwrites[rule].losers.count_of(mod) } else { 0 }
      }
    }
}

spec fn Rules.open_files(self, rule: Int, is_open: [Bool]) -> Int {
  if 0 <= rule < is_open.size and rule < @overwrites.size and is_open[rule] {
    @overwrites[rule].paths.size
  } else {
    0
  }
}

spec fn Rules.losses(self, mod: Int, is_open: [Bool]) -> Int {
  require 0 <= mod < @lost_by.size

  @lost_by[mod].sum(rule => @open_files(rule, is_open))
}

// What the rule's losers from `at` on add to this mod's losses.
spec fn Rules.share(self, rule: Int, mod: Int, at: Int) -> Int {
  require 0 <= rule < @overwrites.size, 0 <= at <= @overwrites[rule].losers.size

  @overwrites[rule].paths.size * @overwrites[rule].losers[at..].count_of(mod)
}

// Each mod without an open loss is either ready or placed, and no other is.
spec fn has_the_free(ready: [Size], placed: [Size], open_losses: [Int]) -> Bool {
  every mod: Size {
    ready.count_of(mod) + placed.count_of(mod)
      == if mod < open_losses.size and open_losses[mod] == 0 { 1 } else { 0 }
  }
}

// One of the winners was placed before any of the losers.
spec fn settles(latest_first: [Size], overwrite: Overwrite) -> Bool {
  any at in 0..latest_first.size {
    overwrite.winners.has(latest_first[at])
      and every earlier in 0..=at { not overwrite.losers.has(latest_first[earlier]) }
  }
}

spec fn Placement.has_closed_wins(self) -> Bool {
  every rule, overwrite in @rules.overwrites {
    not @is_open[rule] or every winner in overwrite.winners { not @latest_first.has(winner) }
  }
}

spec fn Placement.is_at_rest(self) -> Bool { @ready.size == 0 and @has_closed_wins() }

// Only kept rules are open, and the other kept ones are settled.
spec fn Placement.follows(self, is_kept: [Bool]) -> Bool {
  is_kept.size == @is_open.size and every rule, overwrite in @rules.overwrites {
    if @is_open[rule] {
      is_kept[rule]
    } else {
      not is_kept[rule] or settles(@latest_first, overwrite)
    }
  }
}

spec fn Rules.keeps(self, order: [Size], is_kept: [Bool]) -> Bool {
  is_kept.size == @overwrites.size
    and every rule, overwrite in @overwrites { not is_kept[rule] or explains(order, overwrite) }
}

spec fn Rules.can_keep(self, is_kept: [Bool]) -> Bool {
  any order: List<Size> { @keeps(order, is_kept) }
}

proof fn closing_takes_share(rules: Rules, mod: Int, is_open: [Bool], rule: Size) {
  require 0 <= mod < rules.lost_by.size, rule < is_open.size, is_open[rule]
  require is_open.size == rules.overwrites.size
  claim rules.losses(mod, is_open)
    == rules.losses(mod, is_open.with_item_at(rule, false)) + rules.share(rule, mod, 0)

  lost = rules.lost_by[mod]
  closed = is_open.with_item_at(rule, false)
  prove every n in 0..=lost.size {
    lost[..n].sum(each => rules.open_files(each, is_open))
      == lost[..n].sum(each => rules.open_files(each, closed))
        + rules.overwrites[rule].paths.size * lost[..n].count_of(rule)
  }
}

proof fn open_rule_holds_back(placement: Placement, rule: Int) {
  require 0 <= rule < placement.is_open.size, placement.is_open[rule]
  claim every loser in placement.rules.overwrites[rule].losers {
    not placement.latest_first.has(loser)
  }
}

// Each winner of these rules also lost one of them.
spec fn is_circle(overwrites: [Overwrite], is_in: [Bool]) -> Bool {
  is_in.size == overwrites.size and every rule, overwrite in overwrites {
    not is_in[rule] or every winner in overwrite.winners {
      any other in 0..overwrites.size { is_in[other] and overwrites[other].losers.has(winner) }
    }
  }
}

// Whichever of a circle's losers comes last would need a winner after it, which is a loser too.
proof fn circle_has_no_order(overwrites: [Overwrite], is_in: [Bool], order: [Size]) {
  require is_circle(overwrites, is_in) and any rule in 0..overwrites.size { is_in[rule] }
  claim any rule, overwrite in overwrites { is_in[rule] and not explains(order, overwrite) }

  if every rule, overwrite in overwrites { not is_in[rule] or explains(order, overwrite) } {
    no_loser_from(overwrites, is_in, order, 0)
  }
}

proof fn no_loser_from(overwrites: [Overwrite], is_in: [Bool], order: [Size], from: Int) {
  require is_circle(overwrites, is_in), 0 <= from <= order.size
  require every rule, overwrite in overwrites { not is_in[rule] or explains(order, overwrite) }
  decreases order.size - from
  claim every at in from..order.size {
    every rule, overwrite in overwrites { not is_in[rule] or not overwrite.losers.has(order[at]) }
  }

  if from < order.size { no_loser_from(overwrites, is_in, order, from + 1) }
}

proof fn stuck_or_kept(placement: Placement, is_kept: [Bool]) {
  require placement.is_at_rest(), placement.follows(is_kept)
  claim placement.is_stuck() != placement.rules.can_keep(is_kept)

  if placement.is_stuck() {
    prove every order: List<Size> { not placement.rules.keeps(order, is_kept) } by {
      stuck_has_no_order(placement, is_kept, order)
    }
  } else {
    complete_is_order(placement, is_kept)
  }
}

proof fn placed_once(placement: Placement) {
  claim placement.is_stuck()
    != every mod in 0..placement.open_losses.size { placement.latest_first.has(mod) }

  placed = placement.latest_first
  pigeonhole_in_range(placed, mod => Int(mod), 0, placement.open_losses.size)
  if every mod in 0..placement.open_losses.size { placed.has(mod) } {
    pigeonhole(range_list(0, placement.open_losses.size), mod => mod, placed.map(mod => Int(mod)))
  }
}

proof fn stuck_has_no_order(placement: Placement, is_kept: [Bool], order: [Size]) {
  require placement.is_at_rest(), placement.follows(is_kept), placement.is_stuck()
  claim not placement.rules.keeps(order, is_kept)

  overwrites = placement.rules.overwrites
  is_open = placement.is_open
  placed_once(placement)
  prove every mod in 0..placement.open_losses.size {
    placement.latest_first.has(mod)
      or any rule, overwrite in overwrites { is_open[rule] and overwrite.losers.has(mod) }
  }

  circle_has_no_order(overwrites, is_open, order)
}

proof fn complete_is_order(placement: Placement, is_kept: [Bool]) {
  require placement.follows(is_kept), not placement.is_stuck()
  claim is_order_of(placement.latest_first.reversed(), placement.open_losses.size)
  claim placement.rules.keeps(placement.latest_first.reversed(), is_kept)

  placed_once(placement)
  prove every rule, overwrite in placement.rules.overwrites { not placement.is_open[rule] } by {
    if placement.is_open[rule] { open_rule_holds_back(placement, rule) }
    prove placement.latest_first.has(overwrite.losers[0])
  }
}

// Each mod lost the rule that it waits by, which is open or is `latest`.
spec fn Rules.are_losses(self, waits_by: Map<Size, Size>, latest: Size, is_open: [Bool]) -> Bool {
  is_open.size == @overwrites.size and every mod, rule in waits_by {
    rule < is_open.size and (rule == latest or is_open[rule]) and @overwrites[rule].losers.has(mod)
  }
}

spec fn Rules.lost_one_of(self, mod: Size, rules: Set<Size>) -> Bool {
  any rule in rules {
    rule < @overwrites.size and @overwrites[rule].losers.has(mod)
  }
}

proof fn circle_is_real(contradiction: Contradiction, overwrites: [Overwrite], circle: Set<Size>) {
  require every rule: Size {
    circle.has(rule) == (rule == contradiction.overruled or contradiction.against.has(rule))
  }

  require every rule in circle {
    rule < overwrites.size and every winner in overwrites[rule].winners {
      any other in circle {
        other < overwrites.size and overwrites[other].losers.has(winner)
      }
    }
  }

  claim is_real(contradiction, overwrites)

  is_in = range_list(0, overwrites.size).map(rule => any each in circle { each == rule })
  prove every rule in 0..overwrites.size { is_in[rule] == circle.has(rule) }
  prove circle.has(contradiction.overruled) and is_in[contradiction.overruled]
  prove is_circle(overwrites, is_in)
  prove every order: List<Size> {
    any rule, overwrite in overwrites { is_in[rule] and not explains(order, overwrite) }
  } by {
    circle_has_no_order(overwrites, is_in, order)
  }
}

spec fn are_real_against_kept(
  contradictions: [Contradiction],
  overwrites: [Overwrite],
  is_kept: [Bool],
) -> Bool {
  every contradiction in contradictions {
    is_real(contradiction, overwrites)
      and every rule in contradiction.against { is_kept.get(rule) == true }
  }
}
