// Searches an order against a catalog of 1,000 variants among 100,000 entries, and prints how many
// milliseconds that took. It fails unless each name of the order is one mention, of its own entry.

import mentions { Dictionary, Entry, Mention }

const colors = "red blue green black white yellow orange purple pink brown grey navy teal olive "
  + "maroon beige cream coral khaki silver"

const patterns = "plain striped dotted checked floral paisley camo heather marled washed"
const fits = "petite small medium large tall"
const request = "the customer wrote again on monday to say that she would like us to send one more"

// Each line is `preamble` and then the variant at one of the positions in `lines`.
data Order { variants: List<Text>, preamble: Text = "", lines: List<Int> }

fn boxes() -> List<Text> {
  List.filled_by(1_000, n => {
    (a, b, c) = (100 + n / 100 * 50, 100 + n / 10 % 10 * 50, 100 + n % 10 * 50)
    "Cardboard box {a} mm x {b} mm x {c} mm"
  })
}

fn shirts() -> List<Text> {
  var names = List<Text>()
  for color in colors.words() {
    for pattern in patterns.words() {
      for fit in fits.words() {
        names.push(
          "Northwind Classic Organic Cotton Crew Neck Long Sleeve Shirt {color} {pattern} {fit}"
        )
      }
    }
  }

  names
}

fn order_named(name: Str) -> Order? {
  match name {
    "boxes" => Order { variants: boxes(), lines: List.filled_by(100, n => 10 * n) }
    "shirts" => Order { variants: shirts(), lines: List.filled_by(1_000, n => n) }
    "letters" => Order {
      variants: shirts(),
      preamble: request,
      lines: List.filled_by(2_000, n => n % 1_000),
    }
    else => none
  }
}

fn is_only_of(mention: Mention, name: Str) -> Bool {
  mention.readings.map(reading => (reading.id, reading.similarity)) == [("{name}", 100)]
    and mention.ruled_out.is_empty()
    and mention.rivals.is_empty()
}

fn main() -> u8 {
  [name, marking] = Env.args() else return usage()
  order = order_named(name.utf8_lossy()) else return usage()
  if marking != "marked" and marking != "unmarked" { return usage() }

  names = order.variants + List.filled_by(99_000, n => "item{n} part{n}")
  dictionary = Dictionary(names.map(each => Entry { id: each, name: each }))
  var tokens = List<Text>(), ends = List<Int>()
  for variant in order.lines {
    for word in "{order.preamble} {names[variant]}".words() { tokens.push(word) }
    ends.push(tokens.size)
  }

  start = Clock.monotonic()
  found = dictionary.find(tokens, if marking == "marked" { ends } else { [] })
  Console.print("{(Clock.monotonic() - start).ms()}")

  if found.map(mention => Int(mention.end)) != ends { return wrong_answer() }
  for at, variant in order.lines {
    if not is_only_of(found[at], names[variant]) { return wrong_answer() }
  }

  0
}

fn wrong_answer() -> u8 {
  Log.line("the mentions aren't the order's lines")
  1
}

fn usage() -> u8 {
  Log.line("usage: catalogs boxes|shirts|letters marked|unmarked")
  2
}
