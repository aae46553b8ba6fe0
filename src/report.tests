import ./samples { Sketch, scan_of, survey }
import ./scanning { Scan, Unread }
import ./surveying { Survey }

fn links_of(found: Survey, detail: Detail) -> List<Text> {
  samples.listed_links(describe(found, planning.make_plan(found), detail))
}

test "of the links that lead to no folder, just those that hide a clean one are listed" (
  clean: Sketch,
  game: Sketch,
) {
  links = game.tree().filter((_, entry) => entry is :link(_)).keys()
  folders = clean.tree().filter((_, entry) => entry is :folder).keys()
  found = Survey(Scan { game: game.tree(), clean: clean.tree(), library: [] }, :at_top)
  expect links_of(found, :full) == Set.of(links).intersection(Set.of(folders)).keys().sorted()
}

test "the links that hide a clean folder are sorted, and shortened like other lists" {
  names = List.filled_by(22, n => "d{n.zero_pad(2)}")
  backward = names.reversed()
  found = survey(
    backward.map(name => "{name}/").join(" "),
    backward.map(name => "{name}>x").join(" "),
    [],
  )
  expect links_of(found, :full) == names
  expect links_of(found, :brief) == names[..20] + ["and 2 more (--all lists them)"]
}

test "the links to folders share a list with those that hide one, and each is there once" {
  names = List.filled_by(19, n => "d{n.zero_pad(2)}")
  unread = Unread {
    game_links: ["c", "b"],
    clean_links: names.reversed(),
    mod_links: [[], ["z", "a"]],
  }

  found = Survey(Scan { ..scan_of("a/ b/", "a>x b>x c>x", ["one=1", "two=2"]), unread }, :at_top)
  lines = ["a", "b", "c"] + names.map(name => "{name}  (in the clean game)")
  expect links_of(found, :full) == lines + ["a  (in two=2)", "z  (in two=2)"]
  expect links_of(found, :brief) == lines[..20] + ["and 4 more (--all lists them)"]
}

// The mods are called A, B and so on.
fn report_anywhere(game: Str, mods: [Str], detail: Detail = :full) -> Text {
  var scan = scan_of("", game, mods)
  for at, edit mod in scan.library { mod.name = "ABC"[at..at + 1] }
  found = Survey(scan, :anywhere)
  describe(found, planning.make_plan(found), detail)
}

test "a copy from the top to the top is listed only beside another" {
  expect report_anywhere("a=1 b=2 c=3", ["a=1", "b=2 x/c=3"])
    .contains("by name.\n\nWhere these mods were copied:\n  B: ./ to ./\n  B: x/ to ./\n\n")
}

test "the copies are shortened like other lists" {
  game = List.filled_by(22, n => "f{n}=1").join(" ")
  mod = List.filled_by(22, n => "d{n.zero_pad(2)}/f{n}=1").join(" ")
  expect report_anywhere(game, [mod], :brief)
    .contains("  A: d19/ to ./\n  and 2 more (--all lists them)\n")
  expect report_anywhere(game, [mod]).contains("  A: d20/ to ./\n  A: d21/ to ./\n\n")
}

test "a mod's folder is spelled as in the library, and only the layer's names count as respelled" {
  text = report_anywhere("Data/a=1 b=2 c=3", ["data/x/b=2 data/A=9", "v2/c=3 v2/DATA/"])
  expect text.contains("  A: data/x/ to ./\n  B: v2/ to ./\n")
  expect text.contains("upper and lower case:\n  B\n\n")
}

test "the remarks on a file in the last layer go by the whole mod, in the game's case" {
  text = report_anywhere("Data/a=1 Data/b=2 c=2", ["x/Data/a=1 data/b=2", "b=2"])
  expect text.ends_with("    Data/b  (same as in A)\n    c  (same as Data/b in A)\n")
}

test "a mod whose own file no copy puts in place is installed, with an empty layer" {
  expect report_anywhere("Data/a=1 Data/A=2", ["Data/A=1"])
    .contains("  1  A           0            0        0        0  Data/a\n\nLast layer")
}

test "mods that are left out follow the contradictions, and are in no other list" {
  found =
    survey("", "a=1 b=2 c=3 d=4", ["a=1 b=1", "a=2 b=2", "c=3", "d=4", "d=4 e=4", "f=5", "g=6"])
  plan = planning.make_plan(found, Set.of(["f=5", "d=4", "c=3"]))
  expect describe(found, plan, :full).contains("""
     (overruled: left to the last layer)
          b

    Left out, as you asked:
      c=3
      d=4
      f=5

    Not called installed, since other mods have all of their files that were found:
      d=4 e=4

    No trace of these mods:
      g=6

    Last layer
    """)
}

test "the mods that are left out are shortened like other lists" {
  names = List.filled_by(22, n => "f{n.zero_pad(2)}=1")
  found = survey("", names.join(" "), names.map(name => name[..]))
  plan = planning.make_plan(found, Set.of(names))
  expect describe(found, plan, :brief).contains("  f19=1\n  and 2 more (--all lists them)\n\n")
  expect describe(found, plan, :full).contains("  f19=1\n  f20=1\n  f21=1\n\n")
}
