// untangle: separates a hand-modified game folder into the clean game, mods and personal edits.
import cli
import io
import system
import ./planning { Survey }
import ./report
import ./scanning

// Separates a hand-modified game folder into the clean game, mods and personal edits.
data Options { command: Command }

type Command =
  | preview(game: cli.File, Preview)  // show the plan, and write nothing

data Preview {
  clean: cli.File,  // an unmodified copy of the game
  mods: cli.File,   // the library, with a folder for each unpacked mod
  all: Bool,        // don't shorten long lists
}

Options is cli.Cli { command as "COMMAND" }
Preview is cli.Cli { clean as "--clean FOLDER", mods as "--mods FOLDER" }

// A request that's turned down before any work is done.
type Refusal { message: Text }

data Inputs { game: Path, clean: Path, mods: Path }

// Returns what the folders hold, and the names in the library that aren't mods.
fn Inputs.survey(self) -> (Survey, List<Text>) {
  game = io.Folder.open_to_read(@game)
  clean = io.Folder.open_to_read(@clean)
  mods = io.Folder.open_to_read(@mods)

  // The game would be taken for a mod, which shares every file of the real ones.
  if io.is_within(@game, @mods) or io.is_within(@clean, @mods) {
    fail Refusal { message: "the game and its clean copy have to be outside the library" }
  }

  library = scanning.scan_library(mods)
  survey = Survey { game: scanning.scan(game), clean: scanning.scan(clean), library: library.mods }
  (survey, library.skipped)
}

fn preview(inputs: Inputs, detail: report.Detail) {
  claim never uses files except [files.read]

  (survey, skipped) = inputs.survey()
  Console.print(report.describe(survey, planning.make_plan(survey), skipped, detail).trim_end())
}

fn run(command: Command) {
  match command {
    :preview(game, options) => {
      inputs = Inputs { game: game.path(), clean: options.clean.path(), mods: options.mods.path() }
      preview(inputs, if options.all { :full } else { :brief })
    }
  }
}

fn main() -> u8 {
  options = cli.read<Options>("untangle") catch e { return cli.report(e) }
  run(options.command) catch failure {
    return match failure {
      Refusal(refusal) => io.report(2, "untangle: {system.unquoted_line(refusal.message)}")
      io.Error(e) => io.report(1, "untangle: {e}")
    }
  }

  0
}
