// Improves an order of mods by moving one at a time.
import ./evidence { Overwrite, explains }

pub spec fn files_explained(order: [Size], overwrites: [Overwrite]) -> Int {
  overwrites.sum(overwrite => if explains(order, overwrite) { overwrite.paths.size } else { 0 })
}

// The order with this mod moved to a gap, of which 0 is before all mods and `order.size` after all.
pub spec fn moved(order: [Size], mod: Size, gap: Int) -> [Size] {
  require 0 <= gap <= order.size

  order[..gap].filter(each => each != mod) + [mod] + order[gap..].filter(each => each != mod)
}

pub spec fn no_move_helps(order: [Size], overwrites: [Overwrite]) -> Bool {
  every mod in order {
    every gap in 0..=order.size {
      files_explained(moved(order, mod, gap), overwrites) <= files_explained(order, overwrites)
    }
  }
}
