import ./samples { Sketch, survey }

const links_heading = "Links that weren't followed, so what they lead to isn't in the layers:\n"

// Returns the lines of the section about links, which has to come first.
fn listed_links(found: Survey, detail: Detail) -> List<Text> {
  text = describe(found, planning.make_plan(found), [], detail)
  section = text.split_text("\n\n").get(1) else panic("a report has sections")
  expect section.starts_with(links_heading) == text.contains(links_heading)
  listed = section.strip_prefix(links_heading) else return []
  expect not listed.is_empty()
  listed.lines().map(line => "{line.trim()}")
}

test "each link that hides one of the clean game's folders is listed, and no other" (
  clean: Sketch,
  game: Sketch,
) {
  links = game.tree().filter((_, entry) => entry is :link(_)).keys()
  folders = clean.tree().filter((_, entry) => entry is :folder).keys()
  expect listed_links(Survey(game.tree(), clean.tree(), []), :full)
    == Set.of(links).intersection(Set.of(folders)).keys().sorted()
}

test "those links are sorted, and shortened like other lists" {
  names = List.filled_by(22, n => "d{n.zero_pad(2)}")
  backward = names.reversed()
  found = survey(
    backward.map(name => "{name}/").join(" "),
    backward.map(name => "{name}>x").join(" "),
    [],
  )
  expect listed_links(found, :full) == names
  expect listed_links(found, :brief) == names[..20] + ["and 2 more (--all lists them)"]
}
