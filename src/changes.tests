import ./samples { survey }

fn changes(clean: Str, game: Str, mods: [Str] = []) -> List<Change> {
  found = survey(clean, game, mods)
  list_changes(found, planning.make_plan(found))
}

test "each kind of change says whose file it replaces" {
  expect changes("a=0 b=0 c=0", "a=9 b=0 c=9 e=9 own=1", ["a=1 b=1 d=1 own=1"]) == [
    Change { kind: :edited, path: "a", replaces: 0 },
    Change { kind: :restored, path: "b", replaces: 0 },
    Change { kind: :edited, path: "c" },
    Change { kind: :deleted, path: "d", replaces: 0 },
    Change { kind: :added, path: "e" },
  ]
}

test "a folder is listed if it's deleted, empty or in place of a file" {
  expect changes("gone/a/b=0 kept/a=0 was_file=0", "kept/a=0 kept/new/b=9 empty/ was_file/c=9") == [
    Change { kind: :added, path: "empty", is_folder: true },
    Change { kind: :deleted, path: "gone", is_folder: true },
    Change { kind: :added, path: "kept/new/b" },
    Change { kind: :edited, path: "was_file", is_folder: true },
    Change { kind: :added, path: "was_file/c" },
  ]
}

test "a file that the library has too is pointed out" {
  expect changes("", "Data/b=2 a=1 empty=", ["a=1 nothing=", "a=1 z=1", "Wrapper/b=2"]) == [
    Change { kind: :added, path: "Data/b", twins: [Twin { mod: 2, path: "Wrapper/b" }] },
    Change {
      kind: :added,
      path: "a",
      twins: [Twin { mod: 0, path: "a" }, Twin { mod: 1, path: "a" }],
    },
    Change { kind: :added, path: "empty" },
  ]
}
