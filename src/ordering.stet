// Puts mods in an order that explains the overwrites, and says which ones no order can explain.
import ./evidence { Overwrite }

// No order explains `overruled` along with all of `against`, each of which has at least as many
// files behind it. Both are positions in the list of overwrites.
pub data Contradiction { overruled: Size, against: List<Size> }

// `order` has each mod once, the earliest first, and explains every overwrite that isn't overruled.
pub data Ordering { order: List<Size>, contradictions: List<Contradiction> }

// The overwrites that an order has to explain, by the mods that they name.
type Rules { overwrites: [Overwrite], won_by: List<List<Size>>, losses: List<Int> }

fn Rules.none_of(overwrites: [Overwrite], mod_count: Size) -> Rules {
  Rules { overwrites, won_by: List.filled(mod_count, []), losses: List.filled(mod_count, 0) }
}

fn Rules.add(edit self, rule: Size) {
  @losses[@overwrites[rule].loser] += 1
  for winner in @overwrites[rule].winners { @won_by[winner].push(rule) }
}

// `rule` has to be the one that was added last.
fn Rules.take_back(edit self, rule: Size) {
  @losses[@overwrites[rule].loser] -= 1
  for winner in @overwrites[rule].winners { _ = @won_by[winner].pop() }
}

// `ranks` has each mod's place in the order. `is_met` says which rules have a winner that got one.
type Attempt = ordered(ranks: List<Size>) | stuck(is_met: List<Bool>)

// Works back from the last mod. One can be placed once each overwrite that it lost has a winner
// placed after it. Placing a mod never holds up another, so this gets stuck only if no order
// exists. Mods keep their given order where there's a choice.
fn Rules.attempt(self) -> Attempt {
  var losses = copy @losses, is_met = List.filled(@overwrites.size, false)
  var ranks = List<Size>.filled(losses.size, 0), ready = Heap<Size>()
  for mod, count in losses {
    if count == 0 { ready.push(mod, is_later) }
  }

  for rank in reverse 0..ranks.size {
    mod = ready.pop(is_later) else return :stuck(is_met)
    ranks[mod] = rank
    for rule in @won_by[mod] {
      if replace(edit is_met[rule], true) { continue }
      loser = @overwrites[rule].loser
      losses[loser] -= 1
      if losses[loser] == 0 { ready.push(loser, is_later) }
    }
  }

  :ordered(ranks)
}

fn is_later(a: Size, b: Size) -> Bool { a > b }

// Returns the few rules that contradict `latest`, which has just made an attempt get stuck. The
// others had an order, so each stuck mod waits for the loser of `latest` through some chain of
// unmet rules. This follows the shortest such chains from its winners.
fn Rules.against(self, latest: Size, is_met: [Bool]) -> List<Size> {
  start = @overwrites[latest].loser
  var waits_by = Map<Size, Size>(), next = 0
  waits_by[start] = latest
  while next < waits_by.size {
    for rule in @won_by[waits_by.key_at(next)] {
      loser = @overwrites[rule].loser
      if not is_met[rule] and not waits_by.has(loser) { waits_by[loser] = rule }
    }

    next += 1
  }

  var chain = Set<Size>.of([latest]), done = 0
  while done < chain.size {
    for winner in @overwrites[chain.key_at(done)].winners { chain.add(waits_by[winner]) }
    done += 1
  }

  chain.keys().filter(rule => rule != latest)
}

// Accepts the overwrites in turn, those with the most files first, and overrules one only if it
// contradicts those already accepted.
pub fn find_order(mod_count: Size, overwrites: [Overwrite]) -> Ordering {
  positions = List<Size>.filled_by(overwrites.size, rule => rule)
  mods = List<Size>.filled_by(mod_count, mod => mod)
  var rules = Rules.none_of(overwrites, mod_count), ranks = mods
  var contradictions = List<Contradiction>()
  for rule in positions.sorted_by(rule => -overwrites[rule].paths.size) {
    rules.add(rule)
    overwrite = overwrites[rule]
    if overwrite.winners.any(winner => ranks[winner] > ranks[overwrite.loser]) { continue }

    match rules.attempt() {
      :ordered(better) => ranks = better
      :stuck(is_met) => {
        contradictions.push(Contradiction { overruled: rule, against: rules.against(rule, is_met) })
        rules.take_back(rule)
      }
    }
  }

  Ordering { order: mods.sorted_by(mod => ranks[mod]), contradictions }
}
