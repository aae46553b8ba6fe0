import ./detection
import ./samples { tree }

// Returns the copies of `mod`, each as FROM>TO. What's in `other`, a second mod, isn't its own.
fn chosen(clean: Str, game: Str, mod: Str, other: Str = "") -> List<Text> {
  game_tree = tree(game)
  library = [tree(mod), tree(other)]
  own_files = detection.find_traces(library, tree(clean), game_tree, :anywhere)[0].own_files
  choose_copies(Unpacked.of(library[0]), own_files, tree(clean), Spellings.of(game_tree))
    .map((from, to) => "{from}>{to}")
}

test "a copy starts as high as it can, whatever the case" {
  expect chosen("", "Data/a=1", each("v2/Data/a=1", "v2/DATA/A=1")) == ["v2/>"]
  expect chosen("", "Data/Trees/a=1", "trees/a=1") == [">Data/"]
  expect chosen("Data/", "Data/a=1", "Data/a=1") == [">"]
}

test "two folders with the same name are paired once no other copy qualifies" {
  expect chosen("", "a=1 Data/Trees/b=2", "a=1 Trees/b=2") == [">", "Trees/>Data/Trees/"]
  expect chosen("", "a=1 Data/trees/b=2", "a=1 Trees/b=2") == [">", "Trees/>Data/trees/"]

  // The other copy is first, though it isn't onto a clean folder and puts fewer files in place.
  expect chosen("d/x/", "a=1 a2=1 d/x/b=2 d/x/c=3 y/b=2", "a=1 a2=1 x/b=2 x/c=3") == [">", "x/>y/"]
}

test "ties between pairs of the same name are settled like any others" {
  mod = "a=1 a2=1 a3=1 x/b=2 x/c=3"
  game = "a=1 a2=1 a3=1 d/x/b=2 e/x/b=2 e/x/c=3 f/x/b=2 f/x/c=3"
  expect chosen("d/x/", game, mod) == [">", "x/>d/x/"]
  expect chosen("", game, mod) == [">", "x/>e/x/"]
}

test "a pair of the same name moves no file from a path that the game has, whatever is there" {
  mod = "a=1 x/b=2 x/c=3 x/e/"
  expect chosen("", "a=1 d/x/b=2 {each("x/b=9", "X/C=9", "x/c/", "x/c>b")}", mod) == [">"]
  expect chosen("", "a=1 d/x/b=2 {each("x/", "x/e/", "x/new=9")}", mod) == [">", "x/>d/x/"]

  // That goes for a file that lost a clash, too.
  expect chosen("", "a=1 c=3 x/b=9 d/x/b=2", "p/a=1 p/x/b=1 q/c=3 q/x/b=2") == ["p/>", "q/>"]
}

test "a file that a pair of the same name leaves where it is doesn't stand in its way" {
  expect chosen("", "Data/a=1 Data/b=3", "Data/a=2 data/a=1 data/b=3") == [">", "data/>Data/"]
}

test "a copy that didn't qualify does once the file in its way has gone with its own folder" {
  expect chosen("", "a=1 a2=1 x/y/b=9 d/x/c=3 z/b=2", "a=1 a2=1 x/c=3 x/y/b=2")
    == [">", "x/y/>z/", "x/>d/x/"]
}

test "a copy has to put an own file in place" {
  expect chosen("", "a=1 b=2 c=3", "x/a=1 y/b=2 z/c=4", other: "b=2") == ["x/>"]
  expect chosen("", "a=1", "x/a=1 y/a=1") == ["x/>"]
}

test "a copy onto the top or a clean folder is first, however few files it puts in place" {
  expect chosen("Data/", "Data/a=1 Old/a=1 Old/b=2", "a=1 b=2") == [">Data/"]
  expect chosen("", "a=1 Old/a=1 Old/b=2", "a=1 b=2") == [">"]
  expect chosen("", "Data/a=1 Old/a=1 Old/b=2", "a=1 b=2") == [">Old/"]
}

test "copies that are otherwise alike go by the most own files, then by path with the top first" {
  expect chosen("", "a=1 b=2 c=3 d=4", "x/a=1 x/d=4 y/b=2 y/c=3", other: "d=4") == ["y/>", "x/>"]
  expect chosen("", "a=1 b=2 c=3", "x-2/c=3 x/a=1 !/b=2") == ["!/>", "x/>", "x-2/>"]
  expect chosen("!/", "!/a=1 a=1", "a=1") == [">"]
  expect chosen("", "d-2/a=1 d/a=1", "a=1") == [">d/"]
}

test "a copy takes no file out of place, even one that's shared or that lands in a backup" {
  expect chosen("", "a=1 x/b=2 c=3", "a=1 x/b=2 x/c=3", other: "b=2") == [">"]
  expect chosen("", "Data/a=1 Old/a=1 Old/b=2", "Data/a=1 Data/b=2") == [">"]
}

test "a folder can be taken out if its files stay in place by its new copy" {
  expect chosen("", "a=1 b=2 x/c=3 d=4", "a=1 b=2 x/c=3 x/x/c=3 x/d=4") == [">", "x/>"]
}

test "a copy that didn't qualify does once another has put the same file in place" {
  game = "a=1 b=2 x/c=3 d=4 e=5"
  expect chosen("", game, "a=1 b=2 x/c=3 x/d=4 y/x/c=3 y/e=5") == [">", "y/>", "x/>"]
}

test "an own file whose name can't take the game's case isn't put in place" {
  expect chosen("", "a=1 A=2", "A=1").is_empty()
  expect chosen("", "Data/a=1 data/", "data/a=1") == ["data/>Data/"]
  expect chosen("", "a=1 b=3", "x/A=1 x/a=2 y/b=3") == ["y/>"]
}
