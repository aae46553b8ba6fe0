// Describes a plan for the player.
import printf
import unicode
import ./changes { Change }
import ./copies
import ./evidence { Overwrite }
import ./layers { Entry, Tree }
import ./planning { Plan }
import ./surveying { Survey }

// How much of a long list is shown. Installed mods and contradictions are never left out.
pub table Detail | max_items: Size | max_examples: Size {
  brief          | 20              | 3
  full           | Size.largest()  | Size.largest()
}

type Report { survey: read Survey, plan: read Plan, detail: Detail, text: Text = "" }

// Names come from other people's mods, so they mustn't reach the terminal as they are.
fn Report.line(edit self, line: Str) { @text.add("{printf.replace_control_chars(line)}\n") }

fn Report.heading(edit self, title: Str) {
  @text.add("\n")
  @line(title)
}

fn Report.count_rest(edit self, indent: Str, total: Size, shown: Size) {
  if total > shown {
    @line("{indent}and {(total - shown).with_commas()} more (--all lists them)")
  }
}

fn Report.list(edit self, indent: Str, lines: [Text], most: Size) {
  for line in lines.first_items(most) { @line("{indent}{line}") }
  @count_rest(indent, lines.size, most)
}

fn Report.section(edit self, title: Str, lines: [Text]) {
  if lines.is_empty() { return }
  @heading(title)
  @list("  ", lines, @detail.max_items)
}

fn Report.names(self, mods: [Size]) -> Text {
  mods.map(index => @survey.library[index].name[..]).join(" or ")
}

fn size_of(tree: Tree) -> Text {
  files = tree.count((_, entry) => entry is not :folder)
  bytes = tree.map((_, entry) => if entry is :file(contents) { contents.size } else { 0 }).sum()
  "{files.with_noun("file")}, {printf.format_size(bytes, :decimal)}"
}

fn links_in(place: Str, paths: [Text]) -> List<Text> {
  paths.sorted().map(path => "{path}  (in {place})")
}

fn Report.unfollowed_links(edit self) {
  unread = @survey.unread

  // One in place of a clean folder hides that folder's files, wherever it leads.
  hiding = @survey.game.filter(
    (path, entry) => entry is :link(_) and @survey.clean.tree.get(path) is some(:folder)
  )

  var lines = Set.of(unread.game_links + hiding.keys()).keys().sorted()
  lines += links_in("the clean game", unread.clean_links)
  for index, paths in unread.mod_links { lines += links_in(@names([index]), paths) }
  @section("Links that weren't followed, so what they lead to isn't in the layers:", lines)
}

// What became of one of an installed mod's files.
table Fate    | title: Str {
  in_place    | "In place"
  overwritten | "Overwritten"
  changed     | "Changed"
  missing     | "Missing"
}

fn fate_of(path: Str, entry: Entry, modded: Tree, game: Tree) -> Fate {
  found = game.get(path) else return :missing
  if found == entry {
    :in_place
  } else if modded.get(path) == found {
    :overwritten
  } else {
    :changed
  }
}

fn Report.installed_mods(edit self) {
  if @plan.order.is_empty() { return @heading("No mod was recognized.") }

  modded = @survey.modded(@plan.order)
  titles = Fate.all.map(fate => "{fate.title}")
  var rows: List<List<Text>> = [["#", "Mod"] + titles + ["Recognized by"]]
  for position, index in @plan.order {
    mod = @survey.library[index]
    :installed(own_file) = @plan.verdicts[index] else panic("only installed mods are in the order")
    fates = mod.layer.tree.filter_map((path, entry) => {
      if entry is :folder { none } else { some(fate_of(path, entry, modded, @survey.game)) }
    })

    counts = Fate.all.map(fate => fates.count(each => each == fate).with_commas())
    rows.push(["{position + 1}", mod.name] + counts + [own_file])
  }

  @heading("Installed mods, the earliest first:")
  alignments: List<unicode.Align> = [:right, :left, :right, :right, :right, :right]
  for line in unicode.format_table(rows, alignments).lines() { @line("  {line}") }
  if @plan.order.size > 1 {
    @line("  Where the files don't decide the order, it goes by name.")
  }
}

fn show_folder(folder: Str) -> Str {
  if folder.is_empty() { "./" } else { folder }
}

fn Report.copied_mods(edit self) {
  var lines = List<Text>()
  for index in @plan.order {
    mod = @survey.library[index]
    if mod.copies == copies.top_to_top() { continue }
    for from, to in mod.copies {
      lines.push("{mod.name}: {show_folder(from)} to {show_folder(to)}")
    }
  }

  @section("Where these mods were copied:", lines)
}

fn Report.respelled_mods(edit self) {
  respelled = @plan.order.filter(index => {
    mod = @survey.library[index]
    mod.layer.origins.any((path, source) => copies.has_changed_case(path, source, mod.copies))
  })

  @section(
    "Names in these mods were changed to the game's upper and lower case:",
    respelled.map(index => @names([index])),
  )
}

fn Report.overwrite(edit self, overwrite: Overwrite, remark: Str = "") {
  shown = overwrite.losers.first_items(@detail.max_items)
  var losers = shown.map(index => @names([index])).join(", ")
  if shown.size < overwrite.losers.size {
    losers.add(" and {overwrite.losers.size - shown.size} more")
  }

  files = overwrite.paths.size.with_noun("file")
  @line("  {@names(overwrite.winners)} overwrote {losers} in {files}{remark}")
  @list("      ", overwrite.paths, @detail.max_examples)
}

fn Report.overwrites(edit self) {
  plan = @plan
  overruled = Set.of(plan.contradictions.map(contradiction => contradiction.overruled))
  followed =
    List<Size>.filled_by(plan.overwrites.size, at => at).filter(at => not overruled.has(at))
  if followed.is_empty() { return }

  @heading("Evidence for that order:")
  for at in followed.first_items(@detail.max_items) { @overwrite(plan.overwrites[at]) }
  @count_rest("  ", followed.size, @detail.max_items)
}

// Leaves out the losers that have no part in the contradiction.
fn narrowed(overwrite: Overwrite, involved: [Size]) -> Overwrite {
  Overwrite { ..overwrite, losers: overwrite.losers.filter(mod => involved.has(mod)) }
}

fn Report.contradictions(edit self) {
  plan = @plan
  for index, contradiction in plan.contradictions {
    overruled = plan.overwrites[contradiction.overruled]
    involved = overruled.winners + contradiction.against.flat_map(at => plan.overwrites[at].winners)
    @heading("Contradiction {index + 1}: no order explains all of these.")
    for at in contradiction.against { @overwrite(narrowed(plan.overwrites[at], involved)) }
    @overwrite(narrowed(overruled, involved), " (overruled: left to the last layer)")
  }
}

fn Report.other_mods(edit self) {
  var left_out = List<Text>(), uncertain = List<Text>(), absent = List<Text>()
  for index, mod in @survey.library {
    match @plan.verdicts[index] {
      :installed(_) => {}
      :left_out => left_out.push(mod.name)
      :uncertain => uncertain.push(mod.name)
      :absent => absent.push(mod.name)
    }
  }

  @section("Left out, as you asked:", left_out)
  @section(
    "Not called installed, since other mods have all of their files that were found:",
    uncertain,
  )
  @section("No trace of these mods:", absent)
  @section("Skipped in the library, since they aren't folders:", @survey.unread.skipped)
}

fn Report.describe_change(self, change: Change) -> Text {
  var remarks = List<Text>()
  if change.replaces is some(mod) { remarks.push("was from {@names([mod])}") }
  if change.twins.first() is some(twin) {
    place = if twin.path == change.path { "" } else { "{twin.path} " }
    remarks.push("same as {place}in {@names(change.twins.map(each => each.mod))}")
  }

  name = if change.is_folder { "{change.path}/" } else { change.path }
  if remarks.is_empty() { name } else { "{name}  ({remarks.join("; ")})" }
}

table title_of(kind: changes.Kind) -> Str {
  :edited   => "Edited"
  :restored => "Put back as in the clean game"
  :added    => "Added"
  :deleted  => "Deleted"
}

fn Report.last_layer(edit self) {
  found = changes.list_changes(@survey, @plan)
  if found.is_empty() { return @heading("There are no unexplained changes.") }

  @heading("Last layer, of unexplained changes: {size_of(@plan.personal.entries)}")
  for kind in changes.Kind.all {
    lines = found.filter(change => change.kind == kind).map(change => @describe_change(change))
    if lines.is_empty() { continue }
    @line("  {title_of(kind)}:")
    @list("    ", lines, @detail.max_items)
  }
}

pub fn describe(survey: Survey, plan: Plan, detail: Detail) -> Text {
  var report = Report { survey, plan, detail }
  report.line("Scanned folder: {size_of(survey.game)}")
  report.line("Clean game: {size_of(survey.clean.tree)}")
  if survey.is_clean_respelled {
    report.line("Names in the clean game were changed to the game's upper and lower case.")
  }

  report.unfollowed_links()
  report.installed_mods()
  report.copied_mods()
  report.respelled_mods()
  report.overwrites()
  report.contradictions()
  report.other_mods()
  report.last_layer()
  report.text
}
