// Puts mods in an order that explains the overwrites, and says which ones no order can explain.
part proofs/ordering

import ./evidence { Overwrite, explains }
import ./moves { Lineup }

// No order explains `overruled` along with all of `against`, which the chosen order does explain.
// Both are positions in the list of overwrites.
pub data Contradiction { overruled: Size, against: List<Size> }

// `order` has each mod once, the earliest first, and explains every overwrite that isn't overruled.
pub data Ordering { order: List<Size>, contradictions: List<Contradiction> }

// Each mod is in the order once.
pub spec fn is_order_of(order: [Size], mod_count: Int) -> Bool {
  (every mod in order { mod < mod_count })
    and every mod in 0..mod_count { order.count_of(mod) == 1 }
}

pub spec fn is_overruled(rule: Int, contradictions: [Contradiction]) -> Bool {
  any contradiction in contradictions { contradiction.overruled == rule }
}

// No order explains both sides, even one that installs a mod twice.
pub spec fn is_real(contradiction: Contradiction, overwrites: [Overwrite]) -> Bool {
  contradiction.overruled < overwrites.size
    and (every rule in contradiction.against { rule < overwrites.size })
    and every order: List<Size> {
      not explains(order, overwrites[contradiction.overruled])
        or any rule in contradiction.against { not explains(order, overwrites[rule]) }
    }
}

// The order explains all that isn't overruled, and only a real contradiction overrules anything. So
// there's one just when no order explains everything.
pub spec fn accounts_for(
  order: [Size],
  contradictions: [Contradiction],
  overwrites: [Overwrite],
) -> Bool {
  (every rule, overwrite in overwrites {
    explains(order, overwrite) or is_overruled(rule, contradictions)
  })
    and every contradiction in contradictions {
      is_real(contradiction, overwrites)
        and every rule in contradiction.against { explains(order, overwrites[rule]) }
    }
}

// Each overwrite is a rule for the order. This lists the rules that each mod won and lost.
type Rules { overwrites: [Overwrite], won_by: List<List<Size>>, lost_by: List<List<Size>> }
  claim @won_by.size == @lost_by.size
  claim lists_wins(@won_by, @overwrites, @overwrites.size)
  claim lists_losses(@lost_by, @overwrites, @overwrites.size)

fn add_to_each(edit lists: List<List<Size>>, mods: [Size], rule: Size) {
  claim lists.size == old lists.size and every mod in mods { mod < lists.size }
  claim every mod in 0..lists.size {
    every each: Size {
      lists[mod].count_of(each)
        == (old lists)[mod].count_of(each) + if each == rule { mods.count_of(mod) } else { 0 }
    }
  }

  for listed in mods { lists[listed].push(rule) }
}

fn Rules.of(overwrites: [Overwrite], mod_count: Size) -> Rules {
  claim identical(result.overwrites, overwrites) and result.lost_by.size == mod_count

  var won_by = List.filled(mod_count, List<Size>()), lost_by = List.filled(mod_count, List<Size>())
  for rule, overwrite in overwrites {
    add_to_each(edit won_by, overwrite.winners, rule)
    add_to_each(edit lost_by, overwrite.losers, rule)
  }

  Rules { overwrites, won_by, lost_by }
}

// An order that's being built from its end. A rule is open until one of its winners is placed, and
// a mod is ready to be placed once it has lost no open rule. Placing a mod never holds up another,
// so this gets stuck only if no order keeps the rules.
type Placement {
  rules: read Rules,
  is_open: List<Bool>,
  open_losses: List<Int>,  // for each mod, the number of files in the open rules that it lost
  ready: Heap<Size>,
  latest_first: List<Size> = [],
}
  claim @is_open.size == @rules.overwrites.size and @open_losses.size == @rules.lost_by.size
  claim every mod in 0..@open_losses.size { @open_losses[mod] == @rules.losses(mod, @is_open) }
  claim has_the_free(@ready.items(), @latest_first, @open_losses)

// Mods keep their given order where there's a choice.
fn is_later(a: Size, b: Size) -> Bool { a > b }

// Places as many mods as the kept rules allow.
fn Rules.attempt(self, is_kept: [Bool]) -> Placement {
  proved require is_kept.size == @overwrites.size
  claim identical(result.rules, self) and result.is_at_rest() and result.follows(is_kept)
  claim result.is_stuck() != @can_keep(is_kept)

  open_losses = @lost_by.map(lost => {
    lost.sum(rule => if is_kept[rule] { @overwrites[rule].paths.size } else { 0 })
  })

  prove every mod in 0..open_losses.size { open_losses[mod] == @losses(mod, is_kept) }

  var ready = Heap<Size>()
  for mod in 0..open_losses.size {
    if open_losses[mod] == 0 { ready.push(mod, is_later) }
  }

  var placement = Placement { rules: self, is_open: copy is_kept, open_losses, ready }
  placement.place_ready_mods()
  proof stuck_or_kept(placement, is_kept)
  placement
}

fn Placement.close(edit self, rule: Size) {
  claim @is_open == (old @is_open).with_item_at(rule, false)

  if not replace(edit @is_open[rule], false) { return }
  rules = @rules
  prove every mod in 0..@open_losses.size {
    @open_losses[mod] == rules.losses(mod, @is_open) + rules.share(rule, mod, 0)
      and rules.losses(mod, @is_open) >= 0
  } by {
    closing_takes_share(rules, mod, old @is_open, rule)
  }

  for at, loser in rules.overwrites[rule].losers {
    invariant @open_losses.size == rules.lost_by.size
    invariant every mod in 0..@open_losses.size {
      @open_losses[mod] == rules.losses(mod, @is_open) + rules.share(rule, mod, at)
    }

    invariant has_the_free(@ready.items(), @latest_first, @open_losses)

    @open_losses[loser] -= rules.overwrites[rule].paths.size
    if @open_losses[loser] == 0 { @ready.push(loser, is_later) }
  }
}

fn Placement.place_ready_mods(edit self) {
  proved require @has_closed_wins()
  claim @is_at_rest() and (old @latest_first).is_prefix_of(@latest_first)
  claim @follows(old @is_open)

  rules = @rules
  while @ready.pop(is_later) is some(mod) {
    invariant @has_closed_wins() and (old @latest_first).is_prefix_of(@latest_first)
    invariant @follows(old @is_open)

    spec before = @is_open
    @latest_first.push(mod)
    prove every rule in 0..@is_open.size {
      if @is_open[rule] and rules.overwrites[rule].winners.has(mod) {
        settles(@latest_first, rules.overwrites[rule])
      }
    } by {
      open_rule_holds_back(self, rule)
    }

    for at, rule in rules.won_by[mod] {
      invariant every each in 0..before.size {
        @is_open[each] == (before[each] and not rules.won_by[mod][..at].has(each))
      }

      @close(rule)
    }
  }
}

fn Placement.is_stuck(self) -> Bool { @latest_first.size < @open_losses.size }

// Returns flags for some of the first `count` rules, which an order can keep. Whenever it's stuck,
// it gives up the rules that hold back the mod with the fewest files against it, or of several, the
// one that overwrote the most. Finding the very best choice is NP-hard.
fn Rules.choose(self, count: Size) -> List<Bool> {
  claim result.size == @overwrites.size and @can_keep(result)
  claim every rule in count..result.size { not result[rule] }

  mods = List<Size>.filled_by(@won_by.size, mod => mod)
  wins = @won_by.map(won => {
    won.sum(rule => if rule < count { @overwrites[rule].paths.size } else { 0 })
  })

  var is_kept = List.filled_by(@overwrites.size, rule => rule < count)
  var placement = @attempt(is_kept)
  while placement.is_stuck() {
    // What's placed keeps the rules that are left, so in the end it's an order for them.
    invariant placement.follows(is_kept)

    waiting = mods.filter(each => placement.open_losses[each] > 0)
    mod = waiting.min_by(each => (placement.open_losses[each], -wins[each]))
      else panic("only a mod can be stuck")
    for rule in @lost_by[mod] {
      if placement.is_open[rule] { is_kept[rule] = false }
      placement.close(rule)
    }

    placement.place_ready_mods()
  }

  proof stuck_or_kept(placement, is_kept)
  is_kept
}

// Returns a few open rules that contradict `latest`. A mod waits for the winners of each open rule
// that it lost. This follows the shortest such chains from the winners of `latest` to its losers,
// and returns none if it meets a winner that has no such chain.
fn Rules.against(self, latest: Size, is_open: [Bool]) -> List<Size>? {
  proved require is_open.size == @overwrites.size and latest < is_open.size
  claim if result is some(against) {
    is_real(Contradiction { overruled: latest, against }, @overwrites)
      and every rule in against { rule != latest and is_open[rule] }
  }

  overwrites = @overwrites
  var waits_by = Map<Size, Size>.of(overwrites[latest].losers, loser => (loser, latest)), next = 0
  var chain = Set<Size>.of([latest]), done = 0
  while done < chain.size {
    invariant @are_losses(waits_by, latest, is_open)
    invariant chain.has(latest) and done <= chain.size
    invariant every rule in chain { rule < overwrites.size and (rule == latest or is_open[rule]) }

    invariant every at in 0..done {
      every winner in overwrites[chain.key_at(at)].winners { @lost_one_of(winner, chain) }
    }

    spec before = chain
    winners = overwrites[chain.key_at(done)].winners
    for at, winner in winners {
      invariant @are_losses(waits_by, latest, is_open)
      invariant before.size <= chain.size
      invariant every each in 0..before.size { chain.key_at(each) == before.key_at(each) }
      invariant every rule in before { chain.has(rule) }
      invariant every rule in chain { rule < overwrites.size and (rule == latest or is_open[rule]) }

      invariant every each in winners[..at] { @lost_one_of(each, chain) }

      while not waits_by.has(winner) {
        invariant @are_losses(waits_by, latest, is_open)

        if next == waits_by.size { return none }
        for rule in @won_by[waits_by.key_at(next)] {
          invariant @are_losses(waits_by, latest, is_open)

          if not is_open[rule] { continue }
          for loser in overwrites[rule].losers { _ = waits_by.get_or_insert(loser, rule) }
        }

        next += 1
      }

      chain.add(waits_by[winner])
    }

    done += 1
  }

  against = chain.keys().filter(rule => rule != latest)
  prove every rule: Size { chain.has(rule) == (rule == latest or against.has(rule)) }
  prove every rule in chain {
    every winner in overwrites[rule].winners { @lost_one_of(winner, chain) }
  }

  proof circle_is_real(Contradiction { overruled: latest, against }, overwrites, chain)
  against
}

// Returns a few of the kept rules that contradict `latest`, or none if an order keeps them all.
fn Rules.contradicting(self, latest: Size, is_kept: [Bool]) -> List<Size>? {
  proved require is_kept.size == @overwrites.size and latest < is_kept.size
  claim if result is some(against) {
    is_real(Contradiction { overruled: latest, against }, @overwrites)
      and every rule in against { rule != latest and is_kept[rule] }
  } else {
    @can_keep(is_kept)
  }

  // This is much quicker than placing the mods, but a rule with several winners can mislead it.
  if @against(latest, is_kept) is some(found) { return found }

  // The other rules can be kept, so each mod that's stuck waits for a loser of `latest`.
  placement = @attempt(is_kept)
  if not placement.is_stuck() { return none }
  found = @against(latest, placement.is_open) else panic("the stuck mods make a circle")
  found
}

// Returns an order that keeps these rules, and as many more as it can, and otherwise goes by name.
// The rules are the overwrites, and then the hints.
fn Rules.complete(self, overwrites: [Overwrite], take is_kept: List<Bool>) -> Ordering {
  proved require overwrites.is_prefix_of(@overwrites)
  proved require is_kept.size == @overwrites.size and @can_keep(is_kept)
  proved require every hint in overwrites.size..is_kept.size { not is_kept[hint] }
  claim is_order_of(result.order, @lost_by.size)
  claim accounts_for(result.order, result.contradictions, overwrites)

  var contradictions = List<Contradiction>()

  // Each rule that was given up gets another try, so that only a real contradiction overrules one.
  given_up = List<Size>.filled_by(overwrites.size, rule => rule).filter(rule => not is_kept[rule])
  retries = given_up.sorted_by(rule => -overwrites[rule].paths.size)
  for at, rule in retries {
    invariant is_kept.size == @overwrites.size and @can_keep(is_kept)
    invariant every each in 0..overwrites.size {
      is_kept[each] or retries[at..].has(each) or is_overruled(each, contradictions)
    }

    invariant every hint in overwrites.size..@overwrites.size { not is_kept[hint] }
    invariant are_real_against_kept(contradictions, overwrites, is_kept)

    is_kept[rule] = true
    if @contradicting(rule, is_kept) is some(against) {
      is_kept[rule] = false
      contradictions.push(Contradiction { overruled: rule, against })
    }
  }

  for hint in overwrites.size..@overwrites.size {
    invariant every each in 0..overwrites.size {
      is_kept[each] or is_overruled(each, contradictions)
    }

    invariant are_real_against_kept(contradictions, overwrites, is_kept)

    is_kept[hint] = true
    if @attempt(is_kept).is_stuck() { is_kept[hint] = false }
  }

  last = @attempt(is_kept)
  proof complete_is_order(last, is_kept)
  Ordering { order: last.latest_first.reversed(), contradictions }
}

// The hints only settle what the overwrites leave open, and never make a contradiction.
pub fn find_order(mod_count: Size, overwrites: [Overwrite], hints: [Overwrite] = []) -> Ordering {
  claim is_order_of(result.order, mod_count)
  claim accounts_for(result.order, result.contradictions, overwrites)
  claim moves.no_move_helps(result.order, overwrites)

  evidence = overwrites + hints
  rules = Rules.of(evidence, mod_count)
  var is_kept = rules.choose(overwrites.size)

  // Putting the moved mods back in order of their names can open up another move, so the two take
  // turns. Each round explains more files than the one before.
  loop {
    found = rules.complete(overwrites, is_kept)
    var lineup = Lineup.of(found.order, mod_count)
    if not lineup.improve(overwrites) { return found }
    is_kept = List.filled_by(evidence.size, rule => {
      rule < overwrites.size and lineup.is_explaining(overwrites[rule])
    })

    prove rules.keeps(lineup.order, is_kept)
  }
}
