// Finds what the game's files say about which mod overwrote which.
part proofs/evidence

import ./layers { Entry, Tree }
import ./surveying { LaidMod }

// At each of these paths the winners would have left just what the game has, and the losers
// something else. So a winner came after all of the losers. There are several winners only if they
// share those files. Mods are given by their positions in the library.
pub data Overwrite { winners: List<Size>, losers: List<Size>, paths: List<Text> }
  where not winners.is_empty() and not losers.is_empty() and not paths.is_empty()

// The order has all of the losers, and then one of the winners.
pub spec fn explains(order: [Size], overwrite: Overwrite) -> Bool {
  (every loser in overwrite.losers { order.has(loser) }) and any at in 0..order.size {
    overwrite.winners.has(order[at])
      and every later in at..order.size { not overwrite.losers.has(order[later]) }
  }
}

// Copying this mod last would leave at this path what the game has there.
pub spec fn wins(mod: Tree, path: Text, game: Tree) -> Bool {
  game.has(path) and mod.get(path) == game.get(path)
}

// The mod has a file or a link in place of a folder that this path is in.
pub spec fn blocks(mod: Tree, path: Text) -> Bool {
  any above, entry in mod { entry is not :folder and layers.is_inside(path, above) }
}

// Copying this mod last would replace or remove what the game has at this path.
pub spec fn loses(mod: Tree, path: Text, game: Tree) -> Bool {
  game.has(path) and ((mod.has(path) and mod.get(path) != game.get(path)) or blocks(mod, path))
}

// These are just the installed mods that win and lose at this path.
pub spec fn are_sides(
  winners: [Size],
  losers: [Size],
  path: Text,
  library: [LaidMod],
  installed: [Size],
  game: Tree,
) -> Bool {
  every mod: Size {
    if installed.has(mod) and mod < library.size {
      winners.has(mod) == wins(library[mod].layer.tree, path, game)
        and losers.has(mod) == loses(library[mod].layer.tree, path, game)
    } else {
      not winners.has(mod) and not losers.has(mod)
    }
  }
}

// Each overwrite is true of each of its paths, and no path with a winner and a loser is left out.
pub spec fn are_the_overwrites(
  overwrites: [Overwrite],
  library: [LaidMod],
  installed: [Size],
  game: Tree,
) -> Bool {
  (every overwrite in overwrites {
    every path in overwrite.paths {
      are_sides(overwrite.winners, overwrite.losers, path, library, installed, game)
    }
  })
    and every path: Text {
      if (any mod in installed {
        mod < library.size and wins(library[mod].layer.tree, path, game)
      })
          and any mod in installed {
            mod < library.size and loses(library[mod].layer.tree, path, game)
          } {
        any overwrite in overwrites { overwrite.paths.has(path) }
      }
    }
}

// The mods that affect one path, by whether the game has what they'd leave there.
data Contest { winners: List<Size> = [], losers: List<Size> = [] }

fn Contest.enter(edit self, mod: Size, is_winner: Bool) {
  if is_winner { @winners.push(mod) } else { @losers.push(mod) }
}

fn find_contests(library: [LaidMod], installed: [Size], game: Tree) -> Map<Text, Contest> {
  claim every path, contest in result {
    not game.has(path) or are_sides(contest.winners, contest.losers, path, library, installed, game)
  }

  claim every index in installed {
    index < library.size and every path, _ in library[index].layer.tree { result.has(path) }
  }

  var contests = Map<Text, Contest>(), blockers = Map<Text, List<Size>>()
  for at, index in installed {
    invariant every mod in installed[..at] { mod < library.size }
    invariant every path: Text {
      every mod: Size {
        is_entered_as(
          contests,
          blockers,
          path,
          mod,
          game,
          if installed[..at].has(mod) { library[mod].layer.tree.get(path) } else { none },
        )
      }
    }

    tree = library[index].layer.tree
    for own_path, entry in tree {
      invariant every path: Text {
        every mod: Size {
          is_entered_as(
            contests,
            blockers,
            path,
            mod,
            game,
            if installed[..at].has(mod) or (mod == index and not _rest.has(path)) {
              library[mod].layer.tree.get(path)
            } else {
              none
            },
          )
        }
      }

      contests.get_or_insert(own_path, Contest {}).enter(index, game.get(own_path) == entry)
      if entry is not :folder { blockers.get_or_insert(own_path, []).push(index) }
    }
  }

  prove every path: Text {
    every mod: Size {
      is_blocked_by(blockers, path, mod)
        == (installed.has(mod) and blocks(library[mod].layer.tree, path))
    }
  }

  // A mod with a file in place of another's folder leaves nothing at the paths inside that folder.
  spec before = contests
  for path, edit contest in contests {
    invariant every each: Text { contests.has(each) == before.has(each) }
    invariant every each, found in contests {
      if _rest.has(each) {
        before.get(each) == found
      } else {
        not game.has(each) or are_sides(found.winners, found.losers, each, library, installed, game)
      }
    }

    contest.enter_blockers(path, blockers, not game.has(path))
    prove not game.has(path)
      or are_sides(contest.winners, contest.losers, path, library, installed, game)
  }

  contests
}

fn Contest.enter_blockers(
  edit self,
  path: Str,
  blockers: Map<Text, List<Size>>,
  are_winners: Bool,
) {
  claim if not are_winners {
    @winners == old @winners and every mod: Size {
      @losers.has(mod) == ((old @losers).has(mod) or is_blocked_by(blockers, path, mod))
    }
  }

  folders = layers.folders_above(path)
  for at, above in folders {
    invariant if not are_winners {
      @winners == old @winners and every mod: Size {
        @losers.has(mod)
          == ((old @losers).has(mod)
            or any folder in folders[..at] { is_listed(blockers, folder, mod) })
      }
    }

    blocking = blockers.get(above) else continue
    if are_winners { @winners.extend(blocking) } else { @losers.extend(blocking) }
  }
}

// A path that no mod wins was changed by the player, and says nothing about the order.
fn Contest.is_decided(self) -> Bool { not @winners.is_empty() and not @losers.is_empty() }

// Returns an overwrite for each outcome, those with the most files first. It looks either at the
// paths that the game has, or at the others.
fn group(contests: Map<Text, Contest>, game: Tree, is_in_game: Bool) -> List<Overwrite> {
  claim every overwrite in result {
    every path in overwrite.paths {
      game.has(path) == is_in_game
        and contests.get(path) is some(contest)
        and contest.has_sides(overwrite.winners, overwrite.losers)
    }
  }

  claim every path, contest in contests {
    if contest.is_decided() and game.has(path) == is_in_game {
      any overwrite in result { overwrite.paths.has(path) }
    }
  }

  var paths_by_outcome = Map<(List<Size>, List<Size>), List<Text>>()
  for path, contest in contests {
    invariant every outcome, paths in paths_by_outcome {
      every each in paths {
        game.has(each) == is_in_game
          and contests.get(each) is some(found)
          and found.has_sides(outcome.0, outcome.1)
      }
    }

    invariant every each, found in contests {
      if not _rest.has(each) and found.is_decided() and game.has(each) == is_in_game {
        any _, paths in paths_by_outcome { paths.has(each) }
      }
    }

    if not contest.is_decided() or game.has(path) != is_in_game { continue }
    paths_by_outcome.get_or_insert((contest.winners.sorted(), contest.losers.sorted()), [])
      .push(path)
  }

  paths_by_outcome
    .map(((winners, losers), paths) => Overwrite { winners, losers, paths: paths.sorted() })
    .sorted_by(overwrite => (-overwrite.paths.size, overwrite.paths[0][..]))
}

// The overwrites are at paths that the game has, and the hints at paths that it lacks. A mod may
// have replaced their folder with a file, but the player may just as well have deleted them.
pub data Evidence { overwrites: List<Overwrite>, hints: List<Overwrite> = [] }

pub fn gather(library: [LaidMod], installed: [Size], game: Tree) -> Evidence {
  claim are_the_overwrites(result.overwrites, library, installed, game)

  contests = find_contests(library, installed, game)
  Evidence {
    overwrites: group(contests, game, is_in_game: true),
    hints: group(contests, game, is_in_game: false),
  }
}
