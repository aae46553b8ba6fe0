// Puts mods in an order that explains the overwrites, and says which ones no order can explain.
import ./evidence { Overwrite }

// No order explains `overruled` along with all of `against`, which the chosen order does explain.
// Both are positions in the list of overwrites.
pub data Contradiction { overruled: Size, against: List<Size> }

// `order` has each mod once, the earliest first, and explains every overwrite that isn't overruled.
pub data Ordering { order: List<Size>, contradictions: List<Contradiction> }

// Each overwrite is a rule for the order. This lists the rules that each mod won and lost.
type Rules { overwrites: [Overwrite], won_by: List<List<Size>>, lost_by: List<List<Size>> }

fn Rules.of(overwrites: [Overwrite], mod_count: Size) -> Rules {
  var won_by = List.filled(mod_count, List<Size>()), lost_by = List.filled(mod_count, List<Size>())
  for rule, overwrite in overwrites {
    for winner in overwrite.winners { won_by[winner].push(rule) }
    for loser in overwrite.losers { lost_by[loser].push(rule) }
  }

  Rules { overwrites, won_by, lost_by }
}

// An order that's being built from its end. A rule is open until one of its winners is placed, and
// a mod is ready to be placed once it has lost no open rule. Placing a mod never holds up another,
// so this gets stuck only if no order keeps the rules.
type Placement {
  rules: read Rules,
  is_open: List<Bool>,
  open_losses: List<Int>,  // for each mod, the number of files in the open rules that it lost
  ready: Heap<Size> = Heap(),
  latest_first: List<Size> = [],
}

// Mods keep their given order where there's a choice.
fn is_later(a: Size, b: Size) -> Bool { a > b }

// Places as many mods as the kept rules allow.
fn Rules.attempt(self, is_kept: [Bool]) -> Placement {
  open_losses = @lost_by.map(lost => {
    lost.sum(rule => if is_kept[rule] { @overwrites[rule].paths.size } else { 0 })
  })

  var placement = Placement { rules: self, is_open: copy is_kept, open_losses }
  for mod in 0..@lost_by.size {
    if placement.open_losses[mod] == 0 { placement.ready.push(mod, is_later) }
  }

  placement.place_ready_mods()
  placement
}

fn Placement.close(edit self, rule: Size) {
  if not replace(edit @is_open[rule], false) { return }
  rules = @rules
  for loser in rules.overwrites[rule].losers {
    @open_losses[loser] -= rules.overwrites[rule].paths.size
    if @open_losses[loser] == 0 { @ready.push(loser, is_later) }
  }
}

fn Placement.place_ready_mods(edit self) {
  rules = @rules
  while @ready.pop(is_later) is some(mod) {
    @latest_first.push(mod)
    for rule in rules.won_by[mod] { @close(rule) }
  }
}

fn Placement.is_stuck(self) -> Bool { @latest_first.size < @open_losses.size }

// Returns flags for some of the first `count` rules, which an order can keep. Whenever it's stuck,
// it gives up the rules that hold back the mod with the fewest files against it, or of several, the
// one that overwrote the most. Finding the very best choice is NP-hard.
fn Rules.choose(self, count: Size) -> List<Bool> {
  mods = List<Size>.filled_by(@won_by.size, mod => mod)
  wins = @won_by.map(won => {
    won.sum(rule => if rule < count { @overwrites[rule].paths.size } else { 0 })
  })

  var is_kept = List.filled_by(@overwrites.size, rule => rule < count)
  var placement = @attempt(is_kept)
  while placement.is_stuck() {
    waiting = mods.filter(each => placement.open_losses[each] > 0)
    mod = waiting.min_by(each => (placement.open_losses[each], -wins[each]))
      else panic("only a mod can be stuck")
    for rule in @lost_by[mod] {
      if placement.is_open[rule] { is_kept[rule] = false }
      placement.close(rule)
    }

    placement.place_ready_mods()
  }

  is_kept
}

// Returns the few rules that contradict `latest`, without which this placement wouldn't be stuck.
// So each stuck mod waits for a loser of `latest`, through some chain of open rules. This follows
// the shortest such chains from its winners.
fn Placement.against(self, latest: Size) -> List<Size> {
  overwrites = @rules.overwrites
  var waits_by = Map<Size, Size>.of(overwrites[latest].losers, loser => (loser, latest)), next = 0
  while next < waits_by.size {
    for rule in @rules.won_by[waits_by.key_at(next)] {
      if not @is_open[rule] { continue }
      for loser in overwrites[rule].losers { _ = waits_by.get_or_insert(loser, rule) }
    }

    next += 1
  }

  var chain = Set<Size>.of([latest]), done = 0
  while done < chain.size {
    for winner in overwrites[chain.key_at(done)].winners { chain.add(waits_by[winner]) }
    done += 1
  }

  chain.keys().filter(rule => rule != latest)
}

// The hints only settle what the overwrites leave open, and never make a contradiction.
pub fn find_order(mod_count: Size, overwrites: [Overwrite], hints: [Overwrite] = []) -> Ordering {
  evidence = overwrites + hints
  rules = Rules.of(evidence, mod_count)
  var is_kept = rules.choose(overwrites.size), contradictions = List<Contradiction>()

  // Each rule that was given up gets another try, so that only a real contradiction overrules one.
  given_up = List<Size>.filled_by(overwrites.size, rule => rule).filter(rule => not is_kept[rule])
  for rule in given_up.sorted_by(rule => -overwrites[rule].paths.size) {
    is_kept[rule] = true
    placement = rules.attempt(is_kept)
    if placement.is_stuck() {
      is_kept[rule] = false
      contradictions.push(Contradiction { overruled: rule, against: placement.against(rule) })
    }
  }

  for hint in overwrites.size..evidence.size {
    is_kept[hint] = true
    if rules.attempt(is_kept).is_stuck() { is_kept[hint] = false }
  }

  Ordering { order: rules.attempt(is_kept).latest_first.reversed(), contradictions }
}
