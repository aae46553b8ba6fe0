// Finds what the game's files say about which mod overwrote which.
import ./detection { Mod }
import ./layers { Tree }

// At each of these paths the loser would have left something else than the game has, and the
// winners would have left just that. So the loser came before at least one winner. There are
// several winners only if they share those files. Mods are given by their positions in the library.
pub data Overwrite { loser: Size, winners: List<Size>, paths: List<Text> }

// The mods that affect one path, by whether the game has what they'd leave there.
data Contest { winners: List<Size> = [], losers: List<Size> = [] }

fn Contest.enter(edit self, mod: Size, wins: Bool) {
  if wins { @winners.push(mod) } else { @losers.push(mod) }
}

fn find_contests(library: [Mod], installed: [Size], game: Tree) -> Map<Text, Contest> {
  var contests = Map<Text, Contest>(), blockers = Map<Text, List<Size>>()
  for index in installed {
    for path, entry in library[index].tree {
      contests.get_or_insert(path, Contest {}).enter(index, game.get(path) == entry)
      if entry is not :folder { blockers.get_or_insert(path, []).push(index) }
    }
  }

  // A mod with a file in place of another's folder leaves nothing at the paths inside that folder.
  for path in contests.keys() {
    for above in layers.folders_above(path) {
      blocking = blockers.get(above) else continue
      for index in blocking { contests[path].enter(index, not game.has(path)) }
    }
  }

  contests
}

// A path that no mod wins was changed by the player, and says nothing about the order.
pub fn find_overwrites(library: [Mod], installed: [Size], game: Tree) -> List<Overwrite> {
  var paths_by_pair = Map<(Size, List<Size>), List<Text>>()
  for path, contest in find_contests(library, installed, game) {
    if contest.winners.is_empty() { continue }
    for loser in contest.losers {
      paths_by_pair.get_or_insert((loser, contest.winners.sorted()), []).push(path)
    }
  }

  paths_by_pair
    .map(((loser, winners), paths) => Overwrite { loser, winners, paths: paths.sorted() })
    .sorted_by(overwrite => (overwrite.winners[..], overwrite.loser))
}
