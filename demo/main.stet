// Plans a dinner while the replies are still coming in.
import partset { PartialSet }

type Guests = PartialSet<Text>

fn show(title: Str, guests: Guests) {
  Console.print("{title} ({guests.sizes()})")
  show_names("certain", guests.certain())
  show_names("possible", guests.possible())
  if guests.is_open() { Console.print("  and perhaps others") }
}

fn show_names(label: Str, names: [Text]) {
  if not names.is_empty() { Console.print("  {label}: {names.join(", ")}") }
}

fn main() {
  var dinner = Guests.new(
    certain: ["Ann", "Bo", "Cy"],
    possible: ["Di", "Ed", "Flo", "Gus", "Hal"],
    at_most: 6,
  )

  show("Dinner", dinner)

  // Nobody has a list of all the vegetarians, so this set is open.
  vegetarians = Guests.new(certain: ["Bo", "Di"], excluded: ["Ann", "Cy", "Ed"], is_open: true)
  show("Vegetarians", vegetarians)
  show("Vegetarian meals", dinner.intersection(vegetarians))
  Console.print("Is any needed? {dinner.overlaps(vegetarians)}")
  Console.print("Is Hal coming? {dinner.has("Hal")}")

  // Di replies, and a co-host has heard from Ed and Flo. That fills the table.
  dinner.include("Di")
  dinner = dinner.merge(Guests.new(certain: ["Ed", "Flo"], is_open: true))
  show("Dinner, after three replies", dinner)
  Console.print("Is Hal coming? {dinner.has("Hal")}")

  dinner.include("Hal") catch contradiction { Console.print("Hal is too late: {contradiction}") }

  // Hal never declined, so he's back in doubt when Ann cancels.
  show_names("shut out", dinner.forced_out())
  dinner.change_reply("Ann", :no)
  show("Dinner, after Ann cancels", dinner)
}
