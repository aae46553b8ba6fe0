import random
import ./samples { every_move, every_order, overwrite }

test "a winner comes after its loser, and other mods keep their order" {
  expect find_order(0, []) == Ordering { order: [], contradictions: [] }
  expect find_order(3, []).order == [0, 1, 2]
  expect find_order(4, [overwrite([2], [1]), overwrite([1], [0])])
    == Ordering { order: [2, 1, 0, 3], contradictions: [] }
}

test "one winner of a shared file is enough" {
  expect find_order(3, [overwrite([1], [0, 2]), overwrite([2], [1])])
    == Ordering { order: [2, 1, 0], contradictions: [] }
}

test "the overwrite with the fewest files in a circle is overruled" {
  circle = [overwrite([0], [1], files: 5), overwrite([1], [2]), overwrite([2], [0], files: 2)]
  expect find_order(3, circle) == Ordering {
    order: [2, 0, 1],
    contradictions: [Contradiction { overruled: 1, against: [2, 0] }],
  }
}

test "a contradiction names the shortest circle" {
  chain = [
    overwrite([0], [1], 3),
    overwrite([1], [2], 3),
    overwrite([0], [2], 2),
    overwrite([2], [0]),
  ]
  expect find_order(3, chain).contradictions == [Contradiction { overruled: 3, against: [2] }]
}

test "a shorter way round is no circle if another mod shares its file" {
  rules = [
    overwrite([1], [0, 3], 3),
    overwrite([2], [0], 3),
    overwrite([1], [2], 3),
    overwrite([0], [1]),
  ]
  expect find_order(4, rules).contradictions == [Contradiction { overruled: 3, against: [2, 1] }]
}

test "a file counts once, however many mods lost it" {
  found = find_order(4, [
    overwrite([1, 2, 3], [0]),
    overwrite([0], [1]),
    overwrite([0], [2]),
    overwrite([0], [3]),
  ])
  expect found.order == [0, 1, 2, 3] and found.contradictions.map(each => each.overruled) == [0]
}

test "a hint is followed only where the overwrites leave a choice" {
  hints = [overwrite([0], [1], files: 9), overwrite([2], [1])]
  expect find_order(3, [overwrite([1], [0])], hints)
    == Ordering { order: [2, 1, 0], contradictions: [] }
}

// The slow and obvious model: lay out every order, and see what it explains.
fn is_explained(order: [Size], overwrite: Overwrite) -> Bool {
  order.last_where(mod => overwrite.losers.has(mod) or overwrite.winners.has(mod)) is some(last)
    and overwrite.winners.has(last)
}

type OneOfFive = Int where 0 <= it < 5
type FewFiles = Int where 1 <= it <= 3

data Drawn { loser: OneOfFive, winner: OneOfFive, others: List<(OneOfFive, Bool)>, files: FewFiles }

test "the order and its contradictions agree with trying every order" (drawn: List<Drawn>) {
  overwrites = drawn.filter(each => each.loser != each.winner).map(each => {
    var losers: List<Size> = [each.loser], winners: List<Size> = [each.winner]
    for (mod, wins) in each.others {
      if losers.has(mod) or winners.has(mod) { continue }
      if wins { winners.push(mod) } else { losers.push(mod) }
    }

    overwrite(losers, winners, each.files)
  })

  found = find_order(5, overwrites)
  orders = every_order(5)
  expect orders.has(found.order)
  for rule, each_overwrite in overwrites {
    expect is_explained(found.order, each_overwrite)
      != found.contradictions.any(contradiction => contradiction.overruled == rule)
  }

  for Contradiction { overruled, against } in found.contradictions {
    expect against.all(rule => is_explained(found.order, overwrites[rule]))
    expect not orders.any(order => {
      (against + [overruled]).all(rule => is_explained(order, overwrites[rule]))
    })
  }
}

// Drawn lists are too short to tangle many mods, so this makes its rules from a seed.
fn tangle(edit rng: random.Rng, mod_count: Size, rule_count: Size) -> List<Overwrite> {
  List.filled_by(rule_count, _ => {
    var mods = List<Size>.filled_by(mod_count, mod => mod)
    rng.shuffle(edit mods)
    winners = 1 + rng.below(4) / 3
    losers = 1 + rng.below(3)
    overwrite(copy mods[winners..winners + losers], copy mods[..winners], 1 + rng.below(4))
  })
}

fn files_overruled(order: [Size], overwrites: [Overwrite]) -> Int {
  overwrites.sum(each => if is_explained(order, each) { 0 } else { each.paths.size })
}

test "moving one mod never leaves fewer files overruled" (seed: u64) {
  var rng = random.new(seed)
  mod_count = 5 + rng.below(8)
  rule_count = rng.below(40)
  hint_count = rng.below(4)
  overwrites = tangle(edit rng, mod_count, rule_count)
  found = find_order(mod_count, overwrites, tangle(edit rng, mod_count, hint_count))
  shown = found.contradictions.sum(each => overwrites[each.overruled].paths.size)
  expect shown == files_overruled(found.order, overwrites)
  expect every_move(found.order).all(order => files_overruled(order, overwrites) >= shown)
}
