// Finds what the game's files say about which mod overwrote which.
import ./detection { Mod }
import ./layers { Tree }

// At each of these paths the winners would have left just what the game has, and the losers
// something else. So a winner came after all of the losers. There are several winners only if they
// share those files. Mods are given by their positions in the library.
pub data Overwrite { winners: List<Size>, losers: List<Size>, paths: List<Text> }
  where not winners.is_empty() and not losers.is_empty() and not paths.is_empty()

// The order has all of the losers, and then one of the winners.
pub spec fn explains(order: [Size], overwrite: Overwrite) -> Bool {
  (every loser in overwrite.losers { order.has(loser) }) and any at in 0..order.size {
    overwrite.winners.has(order[at])
      and every later in at..order.size { not overwrite.losers.has(order[later]) }
  }
}

// The mods that affect one path, by whether the game has what they'd leave there.
data Contest { winners: List<Size> = [], losers: List<Size> = [] }

fn Contest.enter(edit self, mod: Size, wins: Bool) {
  if wins { @winners.push(mod) } else { @losers.push(mod) }
}

fn find_contests(library: [Mod], installed: [Size], game: Tree) -> Map<Text, Contest> {
  var contests = Map<Text, Contest>(), blockers = Map<Text, List<Size>>()
  for index in installed {
    for path, entry in library[index].tree {
      contests.get_or_insert(path, Contest {}).enter(index, game.get(path) == entry)
      if entry is not :folder { blockers.get_or_insert(path, []).push(index) }
    }
  }

  // A mod with a file in place of another's folder leaves nothing at the paths inside that folder.
  for path in contests.keys() {
    for above in layers.folders_above(path) {
      blocking = blockers.get(above) else continue
      for index in blocking { contests[path].enter(index, not game.has(path)) }
    }
  }

  contests
}

// Returns an overwrite for each outcome, those with the most files first. A path that no mod wins
// was changed by the player, and says nothing about the order.
fn group(contests: Map<Text, Contest>, is_included: fn(Str) -> Bool) -> List<Overwrite> {
  var paths_by_outcome = Map<(List<Size>, List<Size>), List<Text>>()
  for path, contest in contests {
    if contest.winners.is_empty() or contest.losers.is_empty() or not is_included(path) { continue }
    paths_by_outcome.get_or_insert((contest.winners.sorted(), contest.losers.sorted()), [])
      .push(path)
  }

  paths_by_outcome
    .map(((winners, losers), paths) => Overwrite { winners, losers, paths: paths.sorted() })
    .sorted_by(overwrite => (-overwrite.paths.size, overwrite.paths[0][..]))
}

// The overwrites are at paths that the game has, and the hints at paths that it lacks. A mod may
// have replaced their folder with a file, but the player may just as well have deleted them.
pub data Evidence { overwrites: List<Overwrite>, hints: List<Overwrite> = [] }

pub fn gather(library: [Mod], installed: [Size], game: Tree) -> Evidence {
  contests = find_contests(library, installed, game)
  Evidence {
    overwrites: group(contests, path => game.has(path)),
    hints: group(contests, path => not game.has(path)),
  }
}
