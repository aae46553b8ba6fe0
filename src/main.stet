// untangle: separates a hand-modified game folder into the clean game, mods and personal edits.
import cli
import error
import io
import sockets
import system
import ./arrangement
import ./detection { Reach }
import ./planning
import ./rebuilding
import ./report
import ./saving
import ./scanning { Library, Scan }
import ./surveying { Survey }

// Nothing is written but a new folder, at a place that's outside each folder that it's made from.
claim never uses files except [files.read, saving.save_new_folder]

claim before saving.save_new_folder(to, sources, _) {
  any check_destination(checked, kept_clear) returned _ { checked == to and kept_clear == sources }
}

// Separates a hand-modified game folder into the clean game, mods and personal edits.
data Options { command: Command }

type Command =
  | preview(game: cli.File, Folders, Choices)  // show the plan, and write nothing
  | apply(game: cli.File, Folders, Apply, Choices)  // write the layers to a new folder
  | rebuild(layers: cli.File, Rebuild)  // lay those layers over each other, in a new folder

data Folders {
  clean: cli.File,  // an unmodified copy of the game
  mods: cli.File,   // the library, with a folder for each unpacked mod
}

data Choices {
  anywhere: Bool,                // find mods wherever in the game they were copied
  leave_out: List<cli.AnyText>,  // don't call this mod installed
  all: Bool,                     // don't shorten long lists
}

data Apply {
  to: cli.File,  // where to write the layers. It mustn't exist yet
}

data Rebuild {
  to: cli.File,  // where to write the game. It mustn't exist yet
}

Options is cli.Cli { command as "COMMAND" }
Folders is cli.Cli { clean as "--clean FOLDER", mods as "--mods FOLDER" }
Choices is cli.Cli { leave_out as "--leave-out MOD" }
Apply is cli.Cli { to as "--to FOLDER" }
Rebuild is cli.Cli { to as "--to FOLDER" }

// A request that's turned down before any work is done.
type Refusal { message: Text }

// What preview and apply are both given.
data Inputs {
  game: Path,
  clean: Path,
  mods: Path,
  reach: Reach,
  left_out: Set<Text>,
  detail: report.Detail,
}

fn Inputs.new(game: cli.File, folders: Folders, choices: Choices) -> Inputs {
  Inputs {
    game: game.path(),
    clean: folders.clean.path(),
    mods: folders.mods.path(),
    reach: if choices.anywhere { :anywhere } else { :at_top },
    left_out: Set.of(choices.leave_out.map(name => name.text())),
    detail: if choices.all { :full } else { :brief },
  }
}

fn Inputs.list_library(self) -> Library {
  claim if succeeds {
    every name in @left_out {
      any mod in result.mods { mod.name == name }
    }
  }

  library = scanning.list_library(@mods)
  unknown = @left_out.keys().filter(name => not library.mods.any(mod => mod.name == name))
  if not unknown.is_empty() {
    names = unknown.map(name => "\"{name}\"").join(" or ")
    fail Refusal { message: "--leave-out: the library has no mod called {names}" }
  }

  library
}

// `folder` is the library, or one of its mods.
fn Inputs.check_apart(self, folder: Path) {
  // The game would be taken for a mod, which shares every file of the real ones.
  if io.is_within(@game, folder) or io.is_within(@clean, folder) {
    fail Refusal { message: "the game and its clean copy have to be outside the library" }
  }

  // Each mod would be found in its own folder.
  if @reach is :anywhere and (io.is_within(folder, @game) or io.is_within(folder, @clean)) {
    rule = "with --anywhere, the library has to be outside the game and its clean copy"
    fail Refusal { message: "{folder}: {rule}" }
  }
}

fn Inputs.scan(self, library: Library) -> Scan {
  // With --anywhere, none of the library is read as part of the game or of its clean copy.
  claim if succeeds and @reach is :anywhere {
    io.is_within(path: @mods, folder: @game) returned false
      and io.is_within(path: @mods, folder: @clean) returned false
      and every mod in library.mods {
        io.is_within(path: mod.path, folder: @game) returned false
          and io.is_within(path: mod.path, folder: @clean) returned false
      }
  }

  // A folder that can't be opened is reported as that, wherever it is.
  (game, clean) = (scanning.open(@game), scanning.open(@clean))
  @check_apart(@mods)
  for mod in library.mods { @check_apart(mod.path) }
  scanning.scan_all(game, clean, library)
}

fn preview(inputs: Inputs) {
  claim never uses files except [files.read]

  library = inputs.list_library()
  survey = Survey(inputs.scan(library), inputs.reach)
  plan = planning.make_plan(survey, inputs.left_out)
  Console.print(report.describe(survey, plan, inputs.detail).trim_end())
}

// Saving would refuse a name that's taken too, but only after a scan that can take minutes.
fn check_destination(to: Path, inputs: [Path]) {
  claim if succeeds {
    every input in inputs { io.is_within(path: to, folder: input) returned false }
  }

  if io.stat_no_follow(to) is not none { fail io.error(to, :exists) }
  if inputs.any(input => io.is_within(to, input)) {
    fail Refusal { message: "--to has to be outside the folders that are read" }
  }
}

// Ctrl-C cancels the save, which then removes what it has copied. That could be many gigabytes, in
// a hidden folder.
fn save(to: Path, sources: [Path], items: [saving.Item]) {
  (_, received) =
    sockets.until_signal([:int, :term, :hup], 1m, () => saving.save_new_folder(to, sources, items))
  if received is some(signal) { Signals.exit_with_signal(signal) }
}

fn apply(inputs: Inputs, to: Path) {
  claim if succeeds { saving.save_new_folder returned _ }
  claim before saving.save_new_folder(_, _, _) {
    any check_destination(_, kept_clear) returned _ {
      kept_clear.has(inputs.game)
        and kept_clear.has(inputs.clean)
        and kept_clear.has(inputs.mods)
        and last Inputs.scan(_, library) returned _
        and every mod in library.mods { kept_clear.has(mod.path) }
    }
  }

  // What's saved is the plan for what was scanned.
  claim before saving.save_new_folder(destination, _, items) {
    destination == to
      and last Inputs.scan returned scanned
      and last Survey.new(surveyed, reach) returned survey
      and last planning.make_plan(planned, left_out) returned plan
      and identical(surveyed, scanned)
      and reach == inputs.reach
      and identical(planned, survey)
      and left_out == inputs.left_out
      and arrangement.arranges(items, planned, plan)
  }

  // Each name that's left out is a mod's, and gets no folder. No mod's name has a slash.
  claim before saving.save_new_folder(_, _, items) {
    last Inputs.scan(_, library) returned _ and every name in inputs.left_out {
      (any mod in library.mods { mod.name == name })
        and if not name.bytes.has('/') { arrangement.lacks_mod(items, name) }
    }
  }

  library = inputs.list_library()
  sources = arrangement.list_sources(inputs.game, inputs.clean, inputs.mods, library.paths())
  check_destination(to, sources)
  survey = Survey(inputs.scan(library), inputs.reach)
  plan = planning.make_plan(survey, inputs.left_out)
  full_report = report.describe(survey, plan, :full)
  items = arrangement.list_items(survey, plan, full_report)
  prove every name in inputs.left_out {
    if not name.bytes.has('/') { arrangement.lacks_mod(items, name) }
  } by {
    arrangement.only_the_order_gets_folders(items, survey, plan, name)
  }

  save(to, sources, items)
  Console.print(report.describe(survey, plan, inputs.detail))
  Console.print("Wrote the layers to {to}.")
}

fn rebuild(from: Path, to: Path) {
  claim before saving.save_new_folder(_, _, _) {
    any check_destination(_, kept_clear) returned _ { kept_clear.has(from) }
  }

  check_destination(to, [from])
  save(to, [from], rebuilding.list_items(io.Folder.open_to_read(from)))
  Console.print("Wrote the game to {to}.")
}

fn run(command: Command) {
  match command {
    :preview(game, folders, choices) => preview(Inputs(game, folders, choices))
    :apply(game, folders, options, choices) =>
      apply(Inputs(game, folders, choices), options.to.path())
    :rebuild(from, options) => rebuild(from.path(), options.to.path())
  }
}

fn main() -> u8 {
  options = cli.read<Options>("untangle", reject_repeats: true) catch e { return cli.report(e) }
  run(options.command) catch failure {
    return match failure {
      Refusal(refusal) => io.report(2, "untangle: {system.unquoted_line(refusal.message)}")
      io.Error(e) => io.report(1, "untangle: {e}")
      rebuilding.DamagedManifest(e) => io.report(1, "untangle: {e.path}: {e.cause}")
      error.Error(e) => io.report(1, "untangle: {e.detail()}")
    }
  }

  0
}
