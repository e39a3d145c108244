// The bakery's three sheets. They're read when the page is built, so a mistake stops the build.
import ./formula
import ./orders { Limits }
import ./sheet { Cell, Content, Sheet, Unit }

// Picks one of the sheets.
pub type SheetId = shop | party | hotel

pub fn SheetId.sheet(self) -> Sheet {
  match self {
    :shop => shop
    :party => party
    :hotel => hotel
  }
}

const bags = Unit.count("bag", "bags")

pub const shop = lay_out("Shop counter", [
  [
    input("cupcakes", 0, 36, :count("cupcake", "cupcakes"), "How many cupcakes."),
    input("cakes", 0, 8, :count("cake", "cakes"), "How many whole cakes."),
  ],
  [
    step("batter", "cupcakes * 20 + cakes * 150", :grams, "The sugar that goes into the batter."),
    step("price", "cupcakes * 2 + cakes * 15", :dollars, "The price on the shelf."),
    step(
      "boxes",
      "ROUNDUP(cupcakes / 6) + cakes",
      :count("box", "boxes"),
      "A box holds six cupcakes or one cake.",
    ),
  ],
  [
    step(
      "icing",
      "IF(cakes >= 3, cakes * 400, 100)",
      :grams,
      "Three cakes or more get the royal icing.",
    ),
    step(
      "discount",
      "IF(price >= 60, ROUNDDOWN(price / 10), 0)",
      :dollars,
      "A tenth off, from $60 up.",
    ),
    step("packing", "MAX(boxes, 3)", :dollars, "A dollar a box, and at least $3."),
  ],
  [
    step("sugar", "ROUNDUP((batter + icing) / 250)", bags, "Sugar comes in bags of 250 g."),
    step("bill", "price - discount + packing", :dollars, "What the customer pays."),
  ],
])

pub const party = lay_out("Party van", [
  [
    input("guests", 1, 60, :count("guest", "guests"), "How many are coming."),
    input("tiers", 1, 4, :count("tier", "tiers"), "How tall the cake is."),
    input("miles", 0, 20, :count("mile", "miles"), "How far the van has to go."),
  ],
  [
    step(
      "tarts",
      "ROUNDUP(guests * 3 / 2)",
      :count("tart", "tarts"),
      "Three tarts for every two guests.",
    ),
    step("cake", "MAX(tiers * 35, 50)", :dollars, "$35 a tier, and at least $50."),
    step("detour", "MAX(miles - 5, 0)", :count("mile", "miles"), "The first five miles are free."),
  ],
  [
    step("trays", "ROUNDUP(tarts / 12)", :count("tray", "trays"), "Tarts are baked by the dozen."),
    step("food", "tarts * 2 + cake", :dollars, "The tarts and the cake together."),
    step("fuel", "MIN(detour * 3, 30)", :dollars, "$3 a mile, and at most $30."),
  ],
  [
    step("recipe", "trays * 240 + tiers * 450", :grams, "All the sugar in the tarts and the cake."),
    step(
      "discount",
      "IF(food >= 200, ROUND(food * 15 / 100), 0)",
      :dollars,
      "15% off, from $200 up.",
    ),
    step(
      "delivery",
      "IF(food > 250, 0, MAX(fuel, 8))",
      :dollars,
      "Free above $250, and otherwise at least $8.",
    ),
  ],
  [
    step("sugar", "ROUNDUP(recipe / 250)", bags, "Sugar comes in bags of 250 g."),
    step("bill", "food - discount + delivery", :dollars, "What the host pays."),
  ],
])

pub const hotel = lay_out("Hotel account", [
  [
    input("eclairs", 0, 36, :count("éclair", "éclairs"), "How many éclairs."),
    input("pies", 0, 12, :count("pie", "pies"), "How many pies."),
    input("notice", 0, 5, :count("day", "days"), "How many days ahead they ordered."),
    input("years", 0, 3, :count("year", "years"), "How long they've had an account."),
  ],
  [
    step(
      "batches",
      "ROUNDUP(eclairs / 8)",
      :count("batch", "batches"),
      "Éclairs are piped eight at a time.",
    ),
    step("loads", "ROUNDUP(pies / 4)", :count("load", "loads"), "The oven takes four pies."),
    step("price", "eclairs * 3 + pies * 14", :dollars, "The wholesale price."),
    step("rate", "MIN(5 + years * 4, 15)", :percent, "Loyalty earns a better discount, up to 15%."),
  ],
  [
    step("glaze", "MIN(batches * 150, 600)", :grams, "One pot of glaze does for any number."),
    step(
      "minutes",
      "batches * 25 + loads * 45",
      :count("minute", "minutes"),
      "The time in the kitchen.",
    ),
    step(
      "rush",
      "IF(notice < 2, MAX(ROUND(price / 5), 10), 0)",
      :dollars,
      "Short notice adds a fifth, and at least $10.",
    ),
    step(
      "discount",
      "IF(price > 120, ROUNDDOWN(price * rate / 100), 0)",
      :dollars,
      "The discount starts above $120.",
    ),
  ],
  [
    step("recipe", "glaze + pies * 180", :grams, "All the sugar in the glaze and the pies."),
    step(
      "hours",
      "MAX(ROUNDUP(minutes / 60), 2)",
      :count("hour", "hours"),
      "A baker is paid for at least two hours.",
    ),
    step("goods", "price + rush - discount", :dollars, "The price after both adjustments."),
    step(
      "van",
      "IF(price - discount >= 150, 0, 9)",
      :dollars,
      "The van is free from $150, after the discount.",
    ),
  ],
  [
    step("sugar", "ROUNDUP(recipe / 250)", bags, "Sugar comes in bags of 250 g."),
    step(
      "bill",
      "goods + hours * 8 + van",
      :dollars,
      "What the hotel pays, with $8 an hour for the baker.",
    ),
  ],
])

type Source = limits(Limits) | text(Text)

// A cell that hasn't been given its place yet.
type Draft { name: Text, source: Source, unit: Unit, about: Text }

fn input(name: Str, least: Size, most: Size, unit: Unit, about: Str) -> Draft {
  Draft { name, source: :limits(Limits { least, most }), unit, about }
}

fn step(name: Str, text: Str, unit: Unit, about: Str) -> Draft {
  Draft { name, source: :text(text), unit, about }
}

fn lay_out(title: Str, columns: List<List<Draft>>) -> Sheet {
  var built = Sheet(title)
  for column, drafts in columns {
    names = built.names_left_of(column)
    for row, draft in drafts {
      content = draft.content(names)
      built.add(Cell {
        name: draft.name,
        about: draft.about,
        unit: draft.unit,
        column,
        row,
        content,
      })
    }
  }

  built
}

fn Draft.content(self, names: [Text]) -> Content {
  match @source {
    :limits(limits) => :input(limits)
    :text(text) =>
      :formula(formula.read(text, names) catch problem { panic("{@name}: {problem.reason}") })
  }
}
