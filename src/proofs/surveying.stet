// Why respelling can't make a shared or a clean file look like a mod's own.
part of surveying

spec fn trees_of(scan: Scan) -> [Tree] { scan.library.map(mod => mod.tree) }

// The two trees have the same files, as far as this scope tells paths apart.
spec fn hold_the_same(a: Tree, b: Tree, scope: detection.Scope) -> Bool {
  every path: Text {
    every entry: Entry {
      detection.holds(a, path, entry, scope) == detection.holds(b, path, entry, scope)
    }
  }
}

// These respelled trees hide no file that's shared, and a mod keeps each file of its own.
spec fn keeps_owners(scan: Scan, clean: Tree, whole_mods: [Tree]) -> Bool {
  whole_mods.size == scan.library.size
    and (every index, whole in whole_mods {
      hold_the_same(whole, scan.library[index].tree, :any_folder)
    })
    and hold_the_same(clean, scan.clean, :same_folder)
    and hold_the_same(clean, scan.clean, :any_folder)
    and every index in 0..whole_mods.size {
      every path: Text {
        if detection.owns(trees_of(scan), index, path, scan.clean, scan.game, :at_top) {
          detection.owns(whole_mods, index, path, clean, scan.game, :at_top)
        }
      }
    }
}

proof fn respelling_keeps_owners(scan: Scan, clean: Tracked, mods: [Tracked], whole_mods: [Tree]) {
  require is_respelling(clean, scan.clean, scan.game)
  require mods.size == scan.library.size and whole_mods.size == mods.size
  require every index, mod in mods {
    is_respelling(mod, scan.library[index].tree, scan.game)
      and identical(whole_mods[index], mod.tree)
  }

  claim keeps_owners(scan, clean.tree, whole_mods)
  claim every index in 0..mods.size {
    every path: Text {
      detection.owns(whole_mods, index, path, clean.tree, scan.game, :anywhere)
        == detection.owns(trees_of(scan), index, path, clean.tree, scan.game, :anywhere)
    }
  }
}
