fn clash(a: Text, b: Text) -> Bool {
  var shapes = Shapes()
  _ = shapes.add(["x1"])
  in_name = shapes.add([a])
  find(shapes, [b]).any(figure => in_name.any(own => figure.clashes_with(own)))
}

fn figures_in(text: Str) -> List<Figure> {
  var shapes = Shapes()
  for word in ["bolt", "1", "m1", "1mm", "a2b", "mmx"] { _ = shapes.add([word]) }
  find(shapes, text.words().map(word => "{word}"))
}

fn listed(figures: [Figure]) -> List<Text> {
  figures.map(each => "{each.text} {each.position}..{each.end}")
}

test "words clash if they differ in their numbers alone" {
  (a, b) = each(
    ("m8", "m10"),
    ("14", "15"),
    ("0.5", "0.50"),
    ("7", "007"),
    ("5", "3/4"),
    ("1,000.5w", "2w"),
    ("10x20", "10x30"),
    ("s9+", "s10+"),
    ("м8", "м10"),
  )
  expect clash(a, b) and clash(b, a)
}

test "words don't clash if they're the same, or differ in anything else" {
  (a, b) = each(
    ("m8", "m8"),
    ("m8", "2"),
    ("m8", "m"),
    ("m8", "8m"),
    ("40mm", "45cm"),
    ("10x20", "10x"),
    ("s9", "s10+"),
    ("m²", "m³"),
    ("bolt", "belt"),
  )
  expect not clash(a, b) and not clash(b, a)
}

test "a figure is a word with a number, or up to three that are cut between a letter and a digit" {
  expect listed(figures_in("hex bolt")).is_empty()
  expect listed(figures_in("m 10 45 mm x a1b"))
    == ["m10 0..2", "10 1..2", "45 2..3", "45mm 2..4", "a1b 5..6"]
  expect listed(figures_in("a 1 b m m 1 2"))
    == ["a1b 0..3", "1 1..2", "m1 4..6", "1 5..6", "2 6..7"]
}

test "a name's figures are all listed, whatever their shapes" {
  var shapes = Shapes()
  expect listed(shapes.add(["steel", "plate", "10", "x", "20"]))
    == ["plate10 1..3", "plate10x 1..4", "10 2..3", "10x 2..4", "10x20 2..5", "x20 3..5", "20 4..5"]
}

test "a word is no figure if the names have none of its shape" {
  expect figures_in("x1 x2 cm").is_empty()
}

test "figures are looked up by where they start" {
  figures = figures_in("1 2 mm x m 3 4")
  expect listed(between(figures, 1, 5)) == ["2 1..2", "2mm 1..3", "m3 4..6"]
  expect listed(between(figures, 2, 4)).is_empty()
  expect between(figures, -5, 50) == figures
}
