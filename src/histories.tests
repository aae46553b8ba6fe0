// Plays out what a player might have done to a game, and compares the plan for the resulting folder
// with trying every order of the mods. The model copies files in its own way, and knows nothing of
// overwrites.
import ./layers { Entry, Tree }
import ./planning { Plan }
import ./report
import ./samples { Sketch, Spot, every_move, every_order, file, survey }
import ./scanning { Scan, ScannedMod }
import ./surveying { Survey }

fn delete(edit folder: Tree, path: Str) {
  folder.retain((each, _) => each != path and not each.starts_with("{path}/"))
}

// Copies one entry in, as a file manager does if it's told to replace whatever is in the way.
fn put(edit folder: Tree, path: Str, entry: Entry) {
  if path.cut_last('/') is (parent, some(_)) { put(edit folder, parent, :folder) }
  if entry is not :folder { delete(edit folder, path) }
  folder[path] = entry
}

fn copy_in(edit folder: Tree, mod: Tree) {
  for path, entry in mod { put(edit folder, path, entry) }
}

type OneOfFour = Int where 0 <= it < 4

type Step =
  | install(OneOfFour)
  | edit_file(Spot)
  | delete(Spot)
  | bring_back(OneOfFour, Spot)  // one entry of a mod
  | restore(Spot)                // one entry of the clean game

data History { clean: Sketch, mods: [Sketch; 4], first_installs: [OneOfFour; 4], steps: List<Step> }

// Each mod has a readme that no step touches, so each that's installed is recognized.
fn History.play(self) -> Survey {
  library = List.filled_by(4, index => {
    var tree = @mods[index].tree()
    tree["readme{index}"] = file("read me")
    ScannedMod { name: "{index}", tree }
  })

  clean = @clean.tree()
  var game = clean
  for step in @first_installs.map(mod => Step.install(mod)) + @steps {
    match step {
      :install(mod) => copy_in(edit game, library[mod].tree)
      :edit_file(spot) => if game.get(spot.path) is some(:file(_)) { game[spot.path] = file("9") }
      :delete(spot) => delete(edit game, spot.path)
      :bring_back(mod, spot) => if library[mod].tree.get(spot.path) is some(entry) {
        put(edit game, spot.path, entry)
      }
      :restore(spot) => if clean.get(spot.path) is some(entry) { put(edit game, spot.path, entry) }
    }
  }

  Survey(Scan { game, clean, library }, :at_top)
}

// Returns the paths at which copying the mods in this order leaves what the game has.
fn explained_by(order: [Size], found: Survey) -> Set<Text> {
  var folder = Map<Text, Entry>()
  for index in order { copy_in(edit folder, found.library[index].layer.tree) }
  Set.of(folder.keys().filter(path => folder.get(path) == found.game.get(path)))
}

fn paths_of(plan: Plan, overwrites: [Size]) -> Set<Text> {
  Set.of(overwrites.flat_map(at => copy plan.overwrites[at].paths))
}

fn expect_best_order(found: Survey, plan: Plan) {
  outcomes = every_order(plan.order.size)
    .map(positions => explained_by(positions.map(at => plan.order[at]), found))
  explainable = Set.of(outcomes.flat_map(outcome => outcome.keys()))
  explained = explained_by(plan.order, found)
  expect plan.contradictions.is_empty() == outcomes.has(explainable)
  expect every_move(plan.order).all(order => explained_by(order, found).size <= explained.size)

  // Just the files that are shown as overruled are left unexplained, and go to the last layer.
  overruled = paths_of(plan, plan.contradictions.map(each => each.overruled))
  expect explainable.difference(explained) == overruled
  expect overruled.all(path => plan.personal.entries.has(path))
  expect plan.overwrites.all(overwrite => overwrite.paths.all(path => explainable.has(path)))

  printed = report.describe(found, plan, :full)
    .split_text("\n\n")
    .filter(section => section.starts_with("Contradiction"))
  expect printed.size == plan.contradictions.size
  for at, contradiction in plan.contradictions {
    against = paths_of(plan, contradiction.against)
    shown = against.union(paths_of(plan, [contradiction.overruled]))
    expect Set<Text>.of(
      printed[at].lines().filter_map(line => line.strip_prefix("      ").map(path => "{path}"))
    ) == shown
    expect explained.has_all(against)
    expect not outcomes.any(outcome => outcome.has_all(shown))
  }
}

test "whatever the player did, the plan agrees with trying every order" (history: History) {
  found = history.play()
  plan = planning.make_plan(found)
  expect history.first_installs.all(mod => plan.order.has(mod))
  expect_best_order(found, plan)
}

// Returns the names in the order, and the report's sections on its evidence and contradictions.
fn order_by_name(found: Survey, plan: Plan) -> (List<Text>, List<Text>) {
  sections = report.describe(found, plan, :full).split_text("\n\n").map(section => "{section}")
  (
    plan.order.map(index => copy found.library[index].name),
    sections.filter(section => section.cut(' ').0 is "Evidence" | "Contradiction"),
  )
}

test "leaving mods out gives the layers for a library of just the other installed ones" (
  history: History,
  unwanted: [OneOfFour; 2],
) {
  found = history.play()
  left_out = Set.of(unwanted.map(index => "{index}"))
  plan = planning.make_plan(found, left_out)
  expect_best_order(found, plan)

  // The verdicts on the others go by the whole library, since fewer files are shared in a smaller
  // one.
  with_all = planning.make_plan(found)
  var others = List<ScannedMod>()
  for index, mod in found.library {
    if left_out.has(mod.name) { continue }
    expect plan.verdicts[index] == with_all.verdicts[index]
    if with_all.order.has(index) {
      others.push(ScannedMod { name: mod.name, tree: mod.layer.tree })
    }
  }

  smaller = Survey(Scan { game: found.game, clean: found.clean.tree, library: others }, :at_top)
  expected = planning.make_plan(smaller)
  expect order_by_name(found, plan) == order_by_name(smaller, expected)
  expect plan.personal == expected.personal
}

test "editing and deleting files never makes a contradiction" (drawn: History) {
  steps = drawn.steps.filter(step => step is :install(_) | :edit_file(_) | :delete(_))
  installed = Set.of(drawn.first_installs)
    .union(Set.of(steps.filter_map(step => if step is :install(mod) { some(mod) } else { none })))
  plan = planning.make_plan(History { ..drawn, steps }.play())
  expect plan.order.sorted() == installed.keys().sorted().map(mod => Size(mod))
  expect plan.contradictions.is_empty()
}

// Generated histories seldom make a long circle, so this tries each way for three mods to overlap
// in pairs and all together, and each fate of those files.
test "every small game agrees with trying every order" {
  library = ["own0=0 a=0 c=0 d=0", "own1=1 a=1 b=1 d=0", "own2=2 b=2 c=2 d=2"]
  a = each("a=0", "a=1", "a=9", "")
  b = each("b=1", "b=2", "b=9", "")
  c = each("c=2", "c=0", "c=9", "")
  d = each("d=0", "d=2", "d=9", "")
  found = survey("", "own0=0 own1=1 own2=2 {a} {b} {c} {d}", library)
  plan = planning.make_plan(found)
  expect plan.order.sorted() == [0, 1, 2]
  expect_best_order(found, plan)
}
