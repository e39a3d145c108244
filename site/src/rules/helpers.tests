// How the rules' tests plant a typo of their own choosing.
import ./bakery { shop }
import ./puzzle { Puzzle }
import ./sheet { Sheet }
import ./typos

// Gives none if the typo wouldn't make a fair puzzle.
pub fn plant_in(plan: Sheet, cell: Str, text: Str) -> Puzzle? {
  puzzle.plant(plan, typos.find(plan, cell, text) else panic("that typo isn't allowed"))
}

pub fn shop_with(cell: Str, text: Str) -> Frozen<Puzzle> {
  Frozen.of(plant_in(shop, cell, text) else panic("that typo isn't fair"))
}
