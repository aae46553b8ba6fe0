// Works out which of a mod's folders were copied into the game, and where to. This file has the
// rules for that, and shortlist.stet has all that only saves time.
part shortlist

import unicode
import ./copies { Copies, Unpacked }
import ./layers { Entry, Tree }
import ./letter_case { Spellings }

// One of the mod's folders, and one of the game's that it may have been copied onto.
data Pairing { from: Text, to: Text, is_same_name: Bool, is_onto_clean: Bool }

fn Pairing.new(from: Str, to: Str, clean: Tree) -> Pairing {
  Pairing {
    from,
    to,
    is_same_name: not from.is_empty() and folded_name(from) == folded_name(to),
    is_onto_clean: to.is_empty() or clean.get(to.trim_suffix("/")) is some(:folder),
  }
}

fn folded_name(folder: Str) -> Text { unicode.fold_simple(layers.split(folder.trim_suffix("/")).1) }

// The smallest is preferred, field by field. Two folders with the same name come last, so that
// their parents are paired if they can be. The paths don't have their last slashes.
data Rank { is_same_name: Bool, is_off_clean: Bool, minus_gain: Int, from: Str, to: Str }

Rank is Ordered

fn Pairing.rank(self, gain: Size) -> Rank {
  Rank {
    is_same_name: @is_same_name,
    is_off_clean: not @is_onto_clean,
    minus_gain: -gain,
    from: @from.trim_suffix("/"),
    to: @to.trim_suffix("/"),
  }
}

// A copy that qualifies, with how many more own files it puts in place.
data Choice { pairing: Pairing, gain: Size }

fn Choice.rank(self) -> Rank { @pairing.rank(@gain) }

fn Rank.beats(self, best: Choice?) -> Bool {
  if best is some(other) { self < other.rank() } else { true }
}

// The copies that were chosen so far, and what they lay.
type Progress {
  mod: read Unpacked,
  clean: read Tree,
  spellings: read Spellings,
  wanted: Set<Text>,  // the own files that aren't in place yet
  copies: Copies = Map(),
  places: Map<Text, Text> = Map(),  // where each of the mod's files is laid, if the game has that
  in_place_counts: Map<Text, Int> = Map(),  // how many of the mod's files are in place at each path
}

// Returns the mod's path for each file that a copy lays at a path that the game has, by that path.
fn Progress.laid_by(self, pairing: Pairing, leaves: [Text]) -> Map<Text, Text> {
  part = @mod.copy_onto(leaves, pairing.from, pairing.to, @spellings)
  part.origins.filter((path, _) => part.tree[path] is not :folder and @spellings.game.has(path))
}

// Whether the mod's file is in place if it's laid at this path, which the game has.
fn Progress.fits(self, leaf: Str, path: Str) -> Bool { @spellings.game[path] == @mod.tree[leaf] }

// A new copy takes its folder's leaves out of the copy that has them now. This is what it then owes
// to a path in the game, where one of those leaves is laid.
data Duty { kind: DutyKind, leaf: Str, path: Str }

type DutyKind =
  | refill  // It has to put a file in place there, which may be another.
  | keep    // It has to lay the same leaf there.

data Duties { of_same_name: List<Duty> = [], of_others: List<Duty> = [] }

fn Duties.of(self, pairing: Pairing) -> [Duty] {
  if pairing.is_same_name { @of_same_name } else { @of_others }
}

// No copy may take a file out of place. One onto a folder of the same name mustn't even move a file
// from a path that the game has, since the player may have edited it there.
fn Progress.duties(self, leaves: [Text]) -> Duties {
  var duties = Duties {}
  for leaf in leaves {
    path = @places.get(leaf) else continue
    duties.of_same_name.push(Duty { kind: :keep, leaf, path })
    if @fits(leaf, path) and @in_place_counts[path] == 1 {
      duties.of_others.push(Duty { kind: :refill, leaf, path })
    }
  }

  duties
}

fn Progress.is_met(self, duty: Duty, laid: Map<Text, Text>) -> Bool {
  leaf = laid.get(duty.path) else return false
  match duty.kind {
    :refill => @fits(leaf, duty.path)
    :keep => leaf == duty.leaf
  }
}

// A copy of these leaves qualifies if it puts more own files in place, and meets its duties.
fn Progress.qualify(self, pairing: Pairing, leaves: [Text], duties: Duties) -> Choice? {
  laid = @laid_by(pairing, leaves)
  gain = laid.count((path, leaf) => @wanted.has(path) and @fits(leaf, path))
  if gain == 0 or not duties.of(pairing).all(duty => @is_met(duty, laid)) { return none }
  Choice { pairing, gain }
}

// Adds a copy, and returns the game's paths that it takes a file from or lays one at.
fn Progress.add(edit self, pairing: Pairing) -> List<Text> {
  var touched = List<Text>()
  leaves = @mod.left_in(pairing.from, @copies)
  for leaf in leaves {
    path = @places.swap_remove(leaf) else continue
    if @fits(leaf, path) { @in_place_counts[path] -= 1 }
    touched.push(path)
  }

  for path, leaf in @laid_by(pairing, leaves) {
    @places[leaf] = path
    if @fits(leaf, path) {
      @in_place_counts.increment(path)
      @wanted.swap_remove(path)
    }

    touched.push(path)
  }

  @copies[pairing.from] = pairing.to
  touched
}

// Chooses the mod's copies one at a time, each the best that qualifies of the folders that weren't
// copied yet, until none does. `own_files` has paths in the game.
pub fn choose_copies(
  mod: Unpacked,
  own_files: Set<Text>,
  clean: Tree,
  spellings: Spellings,
) -> Copies {
  var progress = Progress { mod, clean, spellings, wanted: own_files }
  var shortlist = Shortlist(mod, own_files, spellings.game)
  while not progress.wanted.is_empty() {
    chosen = shortlist.take_best(progress) else break
    shortlist.take_up(progress.add(chosen.pairing))
  }

  progress.copies
}
