// Names whose words are run together or cut apart in the text.

import mentions { Entry, Options, Reading }
import ./helpers { catalog, named }

fn places_in(reading: Reading) -> List<Text> {
  reading.matched_words.map(each => "{each.word} {each.token}..{each.end}")
}

const lights = ["Spark plug", "Left headlight assembly"]

test "a join is spelled exactly and in order, and its words share a token" {
  parts = named(lights)
  expect parts.read("sparkplug") == ["Spark plug, 0..1, 95, 95, 1 gap"]
  expect places_in(parts.reading("sparkplug")) == ["spark 0..1", "plug 0..1"]
  expect parts.read("sparkplug", threshold: 96).is_empty()
  expect named(lights, Options { joins_and_splits: false }).read("sparkplug").is_empty()
  expect parts.read(each("sparkplugs", "plugspark")).is_empty()
}

test "a split word covers its pieces' tokens, and they aren't extra words" {
  parts = named(lights)
  expect parts.read("left head light assembly") == ["Left headlight assembly, 0..4, 95, 665, 1 gap"]

  reading = parts.reading("left head light assembly")
  expect reading.extra_words == 0 and reading.missing_words.is_empty()
  expect places_in(reading) == ["left 0..1", "headlight 1..3", "assembly 3..4"]
}

test "pieces may share a token or have one between them, but not a boundary" {
  parts = named(lights)
  expect parts.read("left head-light assembly") == ["Left headlight assembly, 0..3, 95, 665, 1 gap"]
  expect parts.read("left head - light assembly")
    == ["Left headlight assembly, 0..5, 95, 665, 1 gap"]
  expect parts.read("left head light assembly", [2]).is_empty()
}

test "a mention's other words may be swapped or misspelled" {
  parts = named(lights)
  expect parts.read("head light assembly left") == ["Left headlight assembly, 0..4, 90, 630, 1 gap"]
  expect parts.read("left head light asembly") == ["Left headlight assembly, 0..4, 86, 602, 1 gap"]
}

test "codes and sizes are found however they're spaced" {
  parts = named(["AB-1234 relay", "40mm washer", "10 x 20 bracket", "M8 nut", "McDonald's Farm"])
  expect parts.read("AB1234 relay") == ["AB-1234 relay, 0..2, 95, 285, 1 gap"]
  expect parts.read("McDonalds Farm") == ["McDonald's Farm, 0..2, 95, 285, 1 gap"]
  expect parts.read("40 mm washer") == ["40mm washer, 0..3, 95, 475, 1 gap"]
  expect parts.read("M 8 nut") == ["M8 nut, 0..3, 95, 475, 1 gap"]
  expect parts.read("10x20 bracket") == ["10 x 20 bracket, 0..2, 90, 270, 2 gaps"]
}

test "a gap is never between two digits" {
  expect named(["12 inch", "3 4 inch", "M8 40mm"]).read(each("1 2 inch", "34 inch", "M840mm")) == []
}

test "the name that's spaced as the text is wins alone" {
  birds = named(["Blackbird", "Black bird"])
  expect birds.read("blackbird") == ["Blackbird, 0..1, 100, 100"]
  expect birds.read("black bird") == ["Black bird, 0..2, 100, 300"]
  expect birds.find(each("blackbird", "black bird"))[0].rivals.is_empty()
}

test "a split outscores exact matches of its pieces" {
  names = ["Head", "Light", "Headlight"]
  expect named(names).read("head light") == ["Headlight, 0..2, 95, 285, 1 gap"]
  expect named(names).find("head light")[0].rivals.is_empty()
  expect named(names, Options { joins_and_splits: false }).read("head light")
    == ["Head, 0..1, 100, 100", "Light, 1..2, 100, 100"]
}

test "a lone letter or a common word is no piece, but a join may have a name's common words" {
  places = named(["Spain", "Along", "Isle of Man"], Options { common_words: ["a", "of"] })
  expect places.read(each("John's pain", "a long")).is_empty()
  expect places.read("al ong") == ["Along, 0..2, 95, 285, 1 gap"]
  expect places.read("Isleof Man") == ["Isle of Man, 0..2, 95, 285, 1 gap"]
  expect places.read("isleofman") == ["Isle of Man, 0..1, 90, 90, 2 gaps"]
  expect places.reading("isleofman").matched_words.map(each => each.is_distinctive)
    == [true, false, true]
}

test "a split may be a rival" {
  parts = named(["Headlight", "Lighthouse"])
  expect parts.read("head light house") == ["Headlight, 0..2, 95, 285, 1 gap"]

  rivals = parts.find("head light house")[0].rivals
  expect rivals.map(each => "{each.reading.id}, {each.start}..{each.end}, {each.score}")
    == ["Lighthouse, 1..3, 285"]
}

test "a join settles a tie elsewhere" {
  plugs =
    catalog(["Spark plug", "Glow plug"].map(name => Entry { id: name, name, aliases: ["sp"] }))
  expect plugs.read("sparkplug then sp")
    == ["Spark plug, 0..1, 95, 95, 1 gap", "Spark plug, 2..3, 100, 100"]
  expect plugs.find("sparkplug then sp")[1].ruled_out.map(each => each.id) == ["Glow plug"]
}

test "a split is distinctive if one of its pieces is" {
  names = ["Headlight", "Head gasket", "Head bolt", "Light bar"]
  options = Options { max_entries_per_word: 1 }
  expect named(names, options).read("head light") == ["Headlight, 0..2, 95, 285, 1 gap"]
  expect named(names[..] + ["Light switch"], options).read("head light").is_empty()
}

test "a window has room for as many pieces as the threshold allows" {
  parts = named(["abcdef ghijkl mnopqr stuv"])
  text = "ab cd ef gh ij kl mn op qr st uv"
  expect parts.read(text) == ["abcdef ghijkl mnopqr stuv, 0..11, 65, 1365, 7 gaps"]
  expect parts.read(text, threshold: 66).is_empty()
}
