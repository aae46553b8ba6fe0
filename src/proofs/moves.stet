// Why a mod's scores say what moving it would explain.
part of moves

// The order has just the mods that are listed, and each is listed with the gap after it.
spec fn are_places(gap_after: [Size], order: [Size]) -> Bool {
  (every at, mod in order { mod < gap_after.size and at < gap_after[mod] })
    and every mod, gap in gap_after { 0 < gap <= order.size and order[gap - 1] == mod }
}

spec fn is_gap_after_all(gap: Int, order: [Size], mods: [Size], moving: Size?) -> Bool {
  0 <= gap <= order.size
    and (gap == 0 or (mods.has(order[gap - 1]) and order[gap - 1] != moving))
    and every at in gap..order.size { order[at] == moving or not mods.has(order[at]) }
}

spec fn is_part_of(mod: Size, overwrite: Overwrite) -> Bool {
  overwrite.winners.has(mod) or overwrite.losers.has(mod)
}

// Which of the first `count` overwrites the mod won or lost.
spec fn rules_of(mod: Size, overwrites: [Overwrite], count: Int) -> [Size] {
  claim every rule in result {
    rule < count and rule < overwrites.size and is_part_of(mod, overwrites[rule])
  }

  if count <= 0 or count > overwrites.size or count > Size.largest() { return [] }
  earlier = rules_of(mod, overwrites, count - 1)
  if is_part_of(mod, overwrites[count - 1]) { earlier + [Size(count - 1)] } else { earlier }
}

spec fn files_in(order: [Size], overwrites: [Overwrite], rule: Int) -> Int {
  if 0 <= rule < overwrites.size and explains(order, overwrites[rule]) {
    overwrites[rule].paths.size
  } else {
    0
  }
}

// A winner comes after every loser that's here.
spec fn ends_well(order: [Size], overwrite: Overwrite) -> Bool {
  any at in 0..order.size {
    overwrite.winners.has(order[at])
      and every later in at..order.size { not overwrite.losers.has(order[later]) }
  }
}

// The same, for the part of the order between two gaps, without one mod.
spec fn part_ends_well(order: [Size], from: Int, to: Int, mod: Size, overwrite: Overwrite) -> Bool {
  0 <= from <= to <= order.size and any at in from..to {
    order[at] != mod and overwrite.winners.has(order[at]) and every later in at..to {
      order[later] == mod or not overwrite.losers.has(order[later])
    }
  }
}

spec fn has_loser(order: [Size], overwrite: Overwrite) -> Bool {
  any mod in order { overwrite.losers.has(mod) }
}

proof fn join_ends_well(a: [Size], b: [Size], overwrite: Overwrite) {
  claim ends_well(a + b, overwrite)
    == (ends_well(b, overwrite) or (ends_well(a, overwrite) and not has_loser(b, overwrite)))
}

proof fn filter_ends_well(order: [Size], from: Int, to: Int, mod: Size, overwrite: Overwrite) {
  require 0 <= from <= to <= order.size
  decreases to
  claim ends_well(order[from..to].filter(each => each != mod), overwrite)
    == part_ends_well(order, from, to, mod, overwrite)

  if from < to { filter_ends_well(order, from, to - 1, mod, overwrite) }
}

proof fn moved_has_the_same(order: [Size], mod: Size, gap: Int) {
  require 0 <= gap <= order.size
  claim every each: Size {
    moved(order, mod, gap).has(each) == (each == mod or order.has(each))
  }
}

proof fn move_ends_well(order: [Size], overwrite: Overwrite, mod: Size, gap: Int) {
  require 0 <= gap <= order.size
  claim ends_well(moved(order, mod, gap), overwrite)
    == (part_ends_well(order, gap, order.size, mod, overwrite)
      or ((every at in gap..order.size { order[at] == mod or not overwrite.losers.has(order[at]) })
        and not overwrite.losers.has(mod)
        and (overwrite.winners.has(mod) or part_ends_well(order, 0, gap, mod, overwrite))))

  before = order[..gap].filter(each => each != mod)
  after = order[gap..].filter(each => each != mod)
  filter_ends_well(order, 0, gap, mod, overwrite)
  join_ends_well(before + [mod], after, overwrite)
}

proof fn move_explains(
  order: [Size],
  overwrite: Overwrite,
  mod: Size,
  gap: Int,
  won: Int,
  lost: Int,
) {
  require 0 <= gap <= order.size, is_part_of(mod, overwrite)
  require every loser in overwrite.losers { loser == mod or order.has(loser) }
  require is_gap_after_all(won, order, overwrite.winners, mod)
  require is_gap_after_all(lost, order, overwrite.losers, mod)
  claim explains(moved(order, mod, gap), overwrite)
    == if overwrite.losers.has(mod) { won > lost and gap < won } else { won > lost or gap >= lost }

  moved_has_the_same(order, mod, gap)
}

proof fn other_rule_stays(order: [Size], overwrite: Overwrite, mod: Size, gap: Int) {
  require 0 <= gap <= order.size, not is_part_of(mod, overwrite)
  claim explains(moved(order, mod, gap), overwrite) == explains(order, overwrite)

  moved_has_the_same(order, mod, gap)
  move_ends_well(order, overwrite, mod, gap)
}

proof fn only_own_rules_change(order: [Size], mod: Size, gap: Int, overwrites: [Overwrite]) {
  require 0 <= gap <= order.size, overwrites.size <= Size.largest()
  claim files_explained(moved(order, mod, gap), overwrites) - files_explained(order, overwrites)
    == rules_of(mod, overwrites, overwrites.size)
        .sum(rule => files_in(moved(order, mod, gap), overwrites, rule))
      - rules_of(mod, overwrites, overwrites.size).sum(rule => files_in(order, overwrites, rule))

  prove every overwrite in overwrites {
    if not is_part_of(mod, overwrite) {
      explains(moved(order, mod, gap), overwrite) == explains(order, overwrite)
    }
  } by {
    other_rule_stays(order, overwrite, mod, gap)
  }

  own_rules_differ(order, moved(order, mod, gap), mod, overwrites, overwrites.size)
}

proof fn own_rules_differ(
  order: [Size],
  other: [Size],
  mod: Size,
  overwrites: [Overwrite],
  count: Int,
) {
  require 0 <= count <= overwrites.size <= Size.largest()
  require every overwrite in overwrites {
    is_part_of(mod, overwrite) or explains(other, overwrite) == explains(order, overwrite)
  }

  decreases count
  claim files_explained(other, overwrites[..count]) - files_explained(order, overwrites[..count])
    == rules_of(mod, overwrites, count).sum(rule => files_in(other, overwrites, rule))
      - rules_of(mod, overwrites, count).sum(rule => files_in(order, overwrites, rule))

  if count > 0 { own_rules_differ(order, other, mod, overwrites, count - 1) }
}

proof fn staying_changes_nothing(order: [Size], mod: Size, gap: Int, overwrites: [Overwrite]) {
  require 0 < gap <= order.size, order[gap - 1] == mod
  require every at in gap..order.size { order[at] != mod }
  claim files_explained(moved(order, mod, gap), overwrites) == files_explained(order, overwrites)

  moved_has_the_same(order, mod, gap)
  prove every overwrite in overwrites {
    explains(moved(order, mod, gap), overwrite) == explains(order, overwrite)
  } by {
    move_ends_well(order, overwrite, mod, gap)
  }
}

// A gap in the order that becomes this one when it's filtered.
spec fn gap_before_filter(order: [Size], gap: Int, is_kept: fn(Size) -> Bool) -> Int {
  require 0 <= gap <= order.filter(is_kept).size
  decreases order.size
  claim 0 <= result <= order.size and order[..result].filter(is_kept).size == gap

  if order.filter(is_kept).size == gap { return order.size }
  gap_before_filter(order[..order.size - 1], gap, is_kept)
}

proof fn filters_commute(order: [Size], mod: Size, is_kept: fn(Size) -> Bool) {
  claim order.filter(is_kept).filter(each => each != mod)
    == order.filter(each => each != mod).filter(is_kept)
}

proof fn move_commutes_with_filter(order: [Size], mod: Size, gap: Int, is_kept: fn(Size) -> Bool) {
  require 0 <= gap <= order.size, is_kept(mod)
  claim order[..gap].filter(is_kept).size <= order.filter(is_kept).size
    and moved(order.filter(is_kept), mod, order[..gap].filter(is_kept).size)
      == moved(order, mod, gap).filter(is_kept)

  filter_join(order[..gap], order[gap..], is_kept)

  // Before the gap, it doesn't matter which is taken out first.
  filters_commute(order[..gap], mod, is_kept)

  // Nor does it after the gap.
  filters_commute(order[gap..], mod, is_kept)
}

proof fn filter_explains_as_many(
  order: [Size],
  overwrites: [Overwrite],
  is_kept: fn(Size) -> Bool,
) {
  require every overwrite in overwrites {
    (every mod in overwrite.winners { is_kept(mod) })
      and every mod in overwrite.losers { is_kept(mod) }
  }

  claim files_explained(order.filter(is_kept), overwrites) == files_explained(order, overwrites)

  prove every overwrite in overwrites {
    explains(order.filter(is_kept), overwrite) == explains(order, overwrite)
  }
}
