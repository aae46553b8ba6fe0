import ./samples { survey }

fn evidence(game: Str, listings: [Str]) -> Evidence {
  found = survey("", game, listings)
  gather(found.library, List<Size>.filled_by(listings.size, index => index), found.game)
}

fn overwrites(game: Str, listings: [Str]) -> List<Overwrite> {
  found = evidence(game, listings)
  expect found.hints.is_empty()
  found.overwrites
}

test "the mod whose version the game has overwrote the others" {
  expect overwrites("d/a=2 d/b=2 c=3", ["d/b=1 d/a=1 c=1", "d/a=2 d/b=2", "c=3"]) == [
    Overwrite { winners: [1], losers: [0], paths: ["d/a", "d/b"] },
    Overwrite { winners: [2], losers: [0], paths: ["c"] },
  ]
}

test "one file can show that a mod came after several" {
  expect overwrites("a=2", ["a=1", "a=2", "a=3"])
    == [Overwrite { winners: [1], losers: [0, 2], paths: ["a"] }]
}

test "either of two mods that share a file may have overwritten a third" {
  expect overwrites("a=2", ["a=2", "a=1", "a=2"])
    == [Overwrite { winners: [0, 2], losers: [1], paths: ["a"] }]
}

test "a file that's shared, edited or deleted says nothing about the order" {
  expect overwrites("shared=1 edited=9", ["shared=1 edited=1 gone=1", "shared=1 edited=2 gone=2"])
    .is_empty()
}

test "a file in place of a folder counts against what was inside" {
  expect evidence("d/b=2", ["d/a=1", "d=1", "d/b=2"]) == Evidence {
    overwrites: [
      Overwrite { winners: [0, 2], losers: [1], paths: ["d"] },
      Overwrite { winners: [2], losers: [1], paths: ["d/b"] },
    ],
    hints: [Overwrite { winners: [1], losers: [0], paths: ["d/a"] }],
  }
}
