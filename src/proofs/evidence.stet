// Terms for the proof that the overwrites are those that the folders show.
part of evidence

spec fn is_listed(lists: Map<Text, List<Size>>, path: Text, mod: Size) -> Bool {
  lists.get(path) is some(mods) and mods.has(mod)
}

spec fn is_blocked_by(blockers: Map<Text, List<Size>>, path: Str, mod: Size) -> Bool {
  any folder, mods in blockers { layers.is_inside(path, folder) and mods.has(mod) }
}

// At this path, the mod is listed just where having this entry puts it.
spec fn is_entered_as(
  contests: Map<Text, Contest>,
  blockers: Map<Text, List<Size>>,
  path: Text,
  mod: Size,
  game: Tree,
  entry: Entry?,
) -> Bool {
  is_winner = contests.get(path) is some(contest) and contest.winners.has(mod)
  is_loser = contests.get(path) is some(contest) and contest.losers.has(mod)
  is_winner == (entry is not none and entry == game.get(path))
    and is_loser == (entry is not none and entry != game.get(path))
    and is_listed(blockers, path, mod) == (entry is some(:file(_) | :link(_)))
}

spec fn Contest.has_sides(self, winners: [Size], losers: [Size]) -> Bool {
  every mod: Size {
    winners.has(mod) == @winners.has(mod) and losers.has(mod) == @losers.has(mod)
  }
}
