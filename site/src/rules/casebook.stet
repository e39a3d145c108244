// Every case has a number. The first few have stories, and the rest are drawn from their numbers.
import random
import ./bakery { SheetId }
import ./puzzle { Puzzle }
import ./sheet { Sheet }
import ./typos { Typo }

pub const last_case = 99_999

// No case needs nearly this many draws, as slow/every_case.stet shows.
const most_tries = 1000

pub type CaseNumber = Int where 1 <= it <= last_case

// The cell and its typo are private, since the views read the rest.
pub type Story { pub title: Text, pub tale: Text, sheet_id: SheetId, cell: Text, typo: Text }

pub const stories: List<Story> = [
  Story {
    title: "A Desert's Worth",
    tale: "The miller has sent the sugar by camel, and he says there's more on the way.",
    sheet_id: :shop,
    cell: "icing",
    typo: "IF(cakes >= 3, cakes * 4000, 100)",
  },
  Story {
    title: "Pocket Money",
    tale: "A small boy counted out his coins twice, and left in tears.",
    sheet_id: :shop,
    cell: "packing",
    typo: "MAX(boxes, 5)",
  },
  Story {
    title: "The Regular's Grudge",
    tale: "Mrs. Abara knows the price list by heart. Nobody else has noticed a thing.",
    sheet_id: :shop,
    cell: "discount",
    typo: "IF(price > 60, ROUNDDOWN(price / 10), 0)",
  },
  Story {
    title: "The Lighthouse Party",
    tale: "The keeper enjoyed his birthday right up until he opened the envelope.",
    sheet_id: :party,
    cell: "fuel",
    typo: "MIN(detour * 3, 40)",
  },
  Story {
    title: "Scraping the Barrel",
    tale: "The sugar ran out at four in the morning, with the oven still hot.",
    sheet_id: :party,
    cell: "trays",
    typo: "ROUNDUP(tarts / 13)",
  },
  Story {
    title: "The Accountants' Ball",
    tale: "It isn't the dollar, they say. It's the principle.",
    sheet_id: :party,
    cell: "discount",
    typo: "IF(food >= 200, ROUNDDOWN(food * 15 / 100), 0)",
  },
  Story {
    title: "Old Friends",
    tale: "The Grand has been a customer for years, and its manager is beginning to wonder why.",
    sheet_id: :hotel,
    cell: "rate",
    typo: "MIN(5 + years * 4, 12)",
  },
  Story {
    title: "The Missing Hour",
    tale: "The night baker was home by two. Somebody was charged until three.",
    sheet_id: :hotel,
    cell: "minutes",
    typo: "batches * 25 + loads * 48",
  },
  Story {
    title: "Nine Dollars Either Way",
    tale: "One hotel has owned up to paying too little. Another is sure that it paid too much.",
    sheet_id: :hotel,
    cell: "van",
    typo: "IF(price - rush >= 150, 0, 9)",
  },
]

pub fn story(number: CaseNumber) -> read Story? { stories.get(number - 1) }

pub fn sheet_id(number: CaseNumber) -> SheetId {
  story(number)?.sheet_id else SheetId.all[number % SheetId.all.size]
}

// The same number always gives the same puzzle, so a link to a case can be shared.
pub fn open(number: CaseNumber) -> Puzzle {
  claim terminates
  claim result.sheet == sheet_id(number).sheet()

  if story(number) is some(told) {
    plant_story(told)
  } else {
    draw(sheet_id(number).sheet(), number) else panic("a case drew no fair typo")
  }
}

fn plant_story(told: Story) -> Puzzle {
  plan = told.sheet_id.sheet()
  typo = typos.find(plan, told.cell, told.typo) else panic("a story's typo isn't allowed")
  puzzle.plant(plan, typo) else panic("a story's typo isn't fair")
}

// Picks a token first and then one of its typos, or numbers would crowd out every other kind.
pub fn draw(plan: Sheet, seed: Int, tries: Size = most_tries) -> Puzzle? {
  var rng = random.new(seed)
  allowed = typos.allowed(plan)
  spots = Set.of(allowed.map(spot)).keys()
  sample = rng.sample(plan.legal_orders(), 200)
  for _ in 0..tries {
    chosen = spots[rng.below(spots.size)]
    at_spot = allowed.filter(typo => spot(typo) == chosen)
    typo = at_spot[rng.below(at_spot.size)]

    // A typo that most orders expose is quick to find. A few are let through, since some cells have
    // no other kind, and would otherwise be above suspicion.
    exposing = sample.count(order => plan.totals_with(typo.change, order) != plan.totals(order))
    is_worth_it = if exposing > sample.size / 2 { rng.below(5) == 0 } else { exposing > 0 }
    if is_worth_it and puzzle.plant(plan, typo) is some(found) { return found }
  }

  none
}

fn spot(typo: Typo) -> (Size, Size) { (typo.change.cell, typo.position) }

// Turns any whole number into that of a drawn case on this sheet.
pub fn drawn_case(wanted: SheetId, roll: Size) -> CaseNumber {
  claim result > stories.size and sheet_id(result) == wanted

  300 + roll % 3000 * 3 + Int(wanted)
}
