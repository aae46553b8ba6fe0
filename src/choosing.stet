// Works out which of a mod's folders were copied into the game, and where to.
import unicode
import ./copies { Copies, Unpacked }
import ./layers { Entry, Tree }
import ./letter_case { Spellings }

// A copy, with how many more own files it puts in place, or an upper limit on that.
data Candidate { from: Text, to: Text, is_same_name: Bool, is_onto_clean: Bool, gain: Size }

// The smallest is preferred. Two folders with the same name come last, so that their parents are
// paired if they can be.
fn Candidate.rank(self) -> (Bool, Bool, Int, Str, Str) {
  (@is_same_name, not @is_onto_clean, -@gain, @from.trim_suffix("/"), @to.trim_suffix("/"))
}

fn Candidate.beats(self, best: Candidate?) -> Bool {
  if best is some(other) { @rank() < other.rank() } else { true }
}

fn have_same_name(from: Str, to: Str) -> Bool {
  not from.is_empty() and folded_name(from) == folded_name(to)
}

fn folded_name(folder: Str) -> Text { unicode.fold_simple(layers.split(folder.trim_suffix("/")).1) }

// What a file has in common with another that it can be a copy of, if its folder is copied.
fn key_below(folder: Str, path: Str, entry: Entry) -> (Text, Entry) {
  (unicode.fold_simple(path.trim_prefix(folder)), entry)
}

// An own file, and one of the game's folders that it's in.
data Target { path: Text, folder: Text }

type Search {
  mod: read Unpacked,
  clean: read Tree,
  spellings: read Spellings,
  targets: Map<(Text, Entry), List<Target>>,
  wanted: Set<Text>,  // the own files that aren't in place yet
  copies: Copies = Map(),
  places: Map<Text, Text> = Map(),    // where each of the mod's files is laid, if the game has that
  suppliers: Map<Text, Int> = Map(),  // how many of the mod's files are in place at each path

  // A mod can have thousands of folders, so one is weighed only while it can hope to be chosen. If
  // files stand in the way of all its copies, it's set aside until one of their paths is touched.
  hopes: Heap<Candidate>,
  set_aside: Map<Text, Candidate> = Map(),  // by the mod's folder
  waiting: Map<Text, List<Text>> = Map(),   // those folders, by each of those paths
}

// Returns the copies of a folder that may put more own files in place. They gain less than this
// says only where two names differ just in case.
fn Search.estimates(self, from: Text, keys: [(Text, Entry)]) -> List<Candidate> {
  var gains = Map<Text, Int>()
  for key in keys {
    targets = @targets.get(key) else continue
    for target in targets {
      if @wanted.has(target.path) { gains.increment(target.folder) }
    }
  }

  gains.map((to, gain) => {
    is_onto_clean = to.is_empty() or @clean.get(to.trim_suffix("/")) is some(:folder)
    Candidate { from, to, is_same_name: have_same_name(from, to), is_onto_clean, gain }
  })
}

// Returns the mod's path for each file that a copy lays at a path that the game has, by that path.
fn Search.laid_by(self, candidate: Candidate, leaves: [Text]) -> Map<Text, Text> {
  part = @mod.copy_onto(leaves, candidate.from, candidate.to, @spellings)
  part.origins.filter((path, _) => part.tree[path] is not :folder and @spellings.game.has(path))
}

// Whether the mod's file is in place if it's laid at this path, which the game has.
fn Search.fits(self, leaf: Text, path: Text) -> Bool { @spellings.game[path] == @mod.tree[leaf] }

// Whether a copy of the `offered` files onto `to` may lay one like this leaf where it's laid now.
fn Search.may_refill(self, leaf: Text, to: Text, offered: Set<(Text, Entry)>) -> Bool {
  path = @places[leaf]
  path.starts_with(to) and offered.has(key_below(to, path, @mod.tree[leaf]))
}

// Replaces `best` if a copy of this folder qualifies and is preferred. Returns the most that a copy
// of it can hope for from now on, since its gain can only fall. That's none if it's set aside.
fn Search.weigh(edit self, from: Text, edit best: Candidate?) -> Candidate? {
  leaves = @mod.left_in(from, @copies)
  keys = leaves.map(leaf => key_below(from, leaf, @mod.tree[leaf]))
  estimates = @estimates(from, keys)
  hope = try estimates.min_by(each => each.rank())

  // The leaves would be taken out of the copy that has them now, so the new one has to make up for
  // those that nothing else puts in place. One onto a folder of the same name mustn't move any from
  // a path that the game has, since the player may have edited it there.
  held = leaves.filter(leaf => @places.has(leaf))
  needed = held.filter(leaf => @fits(leaf, @places[leaf]) and @suppliers[@places[leaf]] == 1)
  offered = Set.of(keys)
  var possible = List<Candidate>(), obstacles = Set<Text>()
  for estimate in estimates {
    kept = if estimate.is_same_name { held[..] } else { needed[..] }
    if kept.first_where(leaf => not @may_refill(leaf, estimate.to, offered)) is some(leaf) {
      obstacles.add(@places[leaf])
    } else {
      possible.push(estimate)
    }
  }

  if possible.is_empty() {
    @set_aside[from] = hope
    for path in obstacles { @waiting.get_or_insert(path, []).push(from) }
    return none
  }

  for estimate in possible.sorted_by(each => each.rank()) {
    if not estimate.beats(best) { break }
    laid = @laid_by(estimate, leaves)
    found = laid.filter((path, leaf) => @fits(leaf, path))
    exact = Candidate { ..estimate, gain: found.count((path, _) => @wanted.has(path)) }
    qualifies = exact.gain > 0
      and needed.all(leaf => found.has(@places[leaf]))
      and (not exact.is_same_name or held.all(leaf => laid.get(@places[leaf]) == leaf))
    if qualifies and exact.beats(best) { best = exact }
  }

  hope
}

// Takes up the folders that were set aside because of this path in the game.
fn Search.touch(edit self, path: Text) {
  folders = @waiting.swap_remove(path) else return
  for from in folders {
    if @set_aside.swap_remove(from) is some(hope) { @hopes.push(hope, is_preferred) }
  }
}

fn Search.add(edit self, chosen: Candidate) {
  leaves = @mod.left_in(chosen.from, @copies)
  for leaf in leaves {
    path = @places.swap_remove(leaf) else continue
    @touch(path)
    if @fits(leaf, path) { @suppliers[path] -= 1 }
  }

  for path, leaf in @laid_by(chosen, leaves) {
    @places[leaf] = path
    @touch(path)
    if @fits(leaf, path) {
      @suppliers.increment(path)
      @wanted.swap_remove(path)
    }
  }

  @copies[chosen.from] = chosen.to
}

// Chooses the mod's copies one at a time, until none qualifies. `own_files` has paths in the game.
pub fn choose_copies(
  mod: Unpacked,
  own_files: Set<Text>,
  clean: Tree,
  spellings: Spellings,
) -> Copies {
  var targets = Map<(Text, Entry), List<Target>>()
  for path in own_files {
    for folder in layers.folders_holding(path) {
      targets.get_or_insert(key_below(folder, path, spellings.game[path]), [])
        .push(Target { path, folder })
    }
  }

  hopes = Heap.of(
    mod.leaves.map((from, leaves) => Candidate {
      from,
      to: "",
      is_same_name: false,
      is_onto_clean: true,
      gain: leaves.size,
    }),
    is_preferred,
  )

  var search = Search { mod, clean, spellings, targets, wanted: own_files, hopes }
  while not search.wanted.is_empty() {
    var best: Candidate? = none, renewed = List<Candidate>()
    while search.hopes.pop(is_preferred) is some(hope) {
      if not hope.beats(best) {
        renewed.push(hope)
        break
      }

      if search.weigh(hope.from, edit best) is some(next) { renewed.push(next) }
    }

    chosen = best else break
    search.add(chosen)
    for hope in renewed {
      if hope.from != chosen.from { search.hopes.push(hope, is_preferred) }
    }
  }

  search.copies
}

fn is_preferred(a: Candidate, b: Candidate) -> Bool { a.beats(b) }
