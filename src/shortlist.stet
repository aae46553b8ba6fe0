// Finds the best copy that qualifies without trying each of a mod's folders on each of the game's,
// since both can have thousands. It only passes over copies that can't be chosen. A Choice always
// comes from Progress.qualify.
part of choosing

// What a file has in common with another that it can be a copy of, if its folder is copied.
type Likeness = (Text, Entry)

fn likeness(folder: Str, path: Str, entry: Entry) -> Likeness {
  (unicode.fold_simple(path.trim_prefix(folder)), entry)
}

// An own file, and one of the game's folders that it's in.
data Target { path: Text, folder: Text }

// A copy that may qualify. It gains less than `max_gain` only where two names differ just in case.
data Estimate { pairing: Pairing, max_gain: Size }

fn Estimate.rank(self) -> Rank { @pairing.rank(@max_gain) }

// No copy of one of the mod's folders ranks better than its hope, now or later, since gains only
// fall. A hope that's too good just has the folder looked at sooner than it need be.
type Hope = untried(from: Text, leaf_count: Size) | estimated(best: Estimate)

fn Hope.folder(self) -> Str {
  match self {
    :untried(from, _) => from
    :estimated(best) => best.pairing.from
  }
}

fn Hope.rank(self) -> Rank {
  match self {
    // Each field is the best that it could be. No copy puts more files in place than its folder has
    // leaves, and the top is the first of the game's folders.
    :untried(from, leaf_count) => Rank {
      is_same_name: false,
      is_off_clean: false,
      minus_gain: -leaf_count,
      from: from.trim_suffix("/"),
      to: "",
    }
    :estimated(best) => best.rank()
  }
}

fn is_better(a: Hope, b: Hope) -> Bool { a.rank() < b.rank() }

// Has a hope for each of the mod's folders that may still be chosen. If files stand in the way of
// all of a folder's copies, it's set aside until one of their paths is touched.
type Shortlist {
  targets: Map<Likeness, List<Target>>,
  hopes: Heap<Hope>,
  aside: Map<Text, Hope> = Map(),          // by the mod's folder
  waiting: Map<Text, List<Text>> = Map(),  // those folders, by each of those paths
}

fn Shortlist.new(mod: Unpacked, own_files: Set<Text>, game: Tree) -> Shortlist {
  var targets = Map<Likeness, List<Target>>()
  for path in own_files {
    for folder in layers.folder_prefixes(path) {
      targets.get_or_insert(likeness(folder, path, game[path]), []).push(Target { path, folder })
    }
  }

  hopes = mod.leaves.map((from, leaves) => Hope.untried(from, leaves.size))
  Shortlist { targets, hopes: Heap.of(hopes, is_better) }
}

// Returns the best copy that qualifies, and takes its folder off the list.
fn Shortlist.take_best(edit self, progress: Progress) -> Choice? {
  var best: Choice? = none, renewed = List<Hope>()
  while @hopes.pop(is_better) is some(hope) {
    if not hope.rank().beats(best) {
      renewed.push(hope)
      break
    }

    if @look_at(hope.folder(), progress, edit best) is some(next) { renewed.push(next) }
  }

  chosen = try best
  for hope in take renewed {
    if hope.folder() != chosen.pairing.from { @hopes.push(hope, is_better) }
  }

  chosen
}

// Replaces `best` if a copy of this folder qualifies and is preferred. Returns the folder's new
// hope, or none if it has nothing left to gain or is set aside.
fn Shortlist.look_at(edit self, from: Text, progress: Progress, edit best: Choice?) -> Hope? {
  leaves = progress.mod.left_in(from, progress.copies)
  offered = leaves.map(leaf => likeness(from, leaf, progress.mod.tree[leaf]))
  estimates = @estimate(from, offered, progress)
  hope = Hope.estimated(try estimates.min_by(each => each.rank()))

  duties = progress.duties(leaves)
  Screened { passed, obstacles } = screen(estimates, duties, Set.of(offered), progress.mod.tree)
  if passed.is_empty() {
    @set_aside(hope, obstacles)
    return none
  }

  for estimate in passed.sorted_by(each => each.rank()) {
    if not estimate.rank().beats(best) { break }
    choice = progress.qualify(estimate.pairing, leaves, duties) else continue
    if choice.rank().beats(best) { best = choice }
  }

  hope
}

// Returns the copies of a folder with these files that may put more own files in place.
fn Shortlist.estimate(self, from: Text, offered: [Likeness], progress: Progress) -> List<Estimate> {
  var gains = Map<Text, Int>()
  for file in offered {
    targets = @targets.get(file) else continue
    for target in targets {
      if progress.wanted.has(target.path) { gains.increment(target.folder) }
    }
  }

  gains.map((to, max_gain) => Estimate { pairing: Pairing(from, to, progress.clean), max_gain })
}

// `obstacles` has, for each estimate that didn't pass, the path of a duty that it can't meet.
data Screened { passed: List<Estimate> = [], obstacles: Set<Text> = Set() }

// Rules out copies without laying them. To meet a duty of either kind, a copy has to lay a file
// like the duty's leaf at the duty's path.
fn screen(estimates: [Estimate], duties: Duties, offered: Set<Likeness>, mod: Tree) -> Screened {
  var screened = Screened {}
  for estimate in estimates {
    to = estimate.pairing.to
    unmet = duties.of(estimate.pairing).first_where(duty => {
      not duty.path.starts_with(to) or not offered.has(likeness(to, duty.path, mod[duty.leaf]))
    })

    if unmet is some(duty) {
      screened.obstacles.add(duty.path)
    } else {
      screened.passed.push(estimate)
    }
  }

  screened
}

fn Shortlist.set_aside(edit self, take hope: Hope, obstacles: Set<Text>) {
  from: Text = hope.folder()
  for path in obstacles { @waiting.get_or_insert(path, []).push(from) }
  @aside[from] = hope
}

// Takes up the folders that were set aside because of these paths in the game.
fn Shortlist.take_up(edit self, touched: [Text]) {
  for path in touched {
    folders = @waiting.swap_remove(path) else continue
    for from in folders {
      if @aside.swap_remove(from) is some(hope) { @hopes.push(hope, is_better) }
    }
  }
}
