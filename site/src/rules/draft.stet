// An entry while it's being typed.
import unicode
import ./amount { Amount }
import ./length { Measure, Unit }
import ./numeral { number_in }
import ./problem { Problem }
import ./shapes { Color, Shape }
import ./size { read_size }
import ./thing { Entry, Name, bottom, is_in_reach, max_name_length, top }

// Until a shape or a color is picked, it follows the name.
pub data Draft {
  name: Text = "",
  number: Text = "",
  unit: Unit = :centimeter,
  picked_shape: Shape? = none,
  picked_color: Color? = none,
}

// A shape that the form offers, with its usual color and the words that suggest it.
pub data Offer { key shape: Shape, color: Color, words: Text }

pub const offers: List<Offer> = [
  Offer { shape: :ball, color: :orange, words: "ball basketball marble pea coin orange balloon" },
  Offer { shape: :box, color: :tan, words: "box cube block desk room classroom lunchbox" },
  Offer { shape: :grain, color: :tan, words: "grain sand salt crumb rock stone pebble asteroid" },
  Offer { shape: :pencil, color: :yellow, words: "pencil pen crayon ruler stick" },
  Offer { shape: :book, color: :teal, words: "book notebook textbook dictionary" },
  Offer { shape: :apple, color: :green, words: "apple fruit pumpkin tomato" },
  Offer { shape: :person, color: :teal, words: "person teacher child student me mr mrs ms miss" },
  Offer { shape: :dog, color: :tan, words: "dog puppy poodle" },
  Offer { shape: :cat, color: :orange, words: "cat kitten tiger lion" },
  Offer { shape: :bird, color: :red, words: "bird robin sparrow parrot chicken duck" },
  Offer { shape: :fish, color: :orange, words: "fish goldfish shark" },
  Offer { shape: :bug, color: :green, words: "bug ant beetle flea mite" },
  Offer { shape: :flower, color: :yellow, words: "flower sunflower daisy plant" },
  Offer { shape: :tree, color: :green, words: "tree oak maple redwood" },
  Offer { shape: :car, color: :violet, words: "car taxi" },
  Offer { shape: :bus, color: :yellow, words: "bus truck train" },
  Offer { shape: :house, color: :red, words: "house home shed" },
  Offer { shape: :school, color: :red, words: "school gym library hall museum" },
  Offer { shape: :tower, color: :gray, words: "tower skyscraper building" },
  Offer { shape: :mountain, color: :gray, words: "mountain mount hill volcano" },
  Offer { shape: :island, color: :green, words: "island town city country park playground field" },
  Offer { shape: :cell, color: :green, words: "cell amoeba germ" },
  Offer { shape: :planet, color: :orange, words: "planet mercury venus mars uranus pluto" },
  Offer { shape: :galaxy, color: :pink, words: "galaxy andromeda" },
]

const shapes_by_word = index_words()

fn index_words() -> Map<Text, Shape> {
  var shapes = Map<Text, Shape>()
  for offer in offers {
    for word in offer.words.split(' ') { shapes[word] = offer.shape }
  }

  shapes
}

// The last word that's known decides, so a "school bus" is a bus.
pub fn Draft.shape(self) -> Shape {
  words = @name.lower_ascii().replace(".", " ").replace(",", " ")
  suggested = words.split(' ').list().filter_map(word => shapes_by_word.get(word))
  @picked_shape else suggested.last() else :ball
}

pub fn Draft.color(self) -> Color {
  @picked_color else offers.first_where(offer => offer.shape == @shape())?.color else :orange
}

pub fn Draft.of(entry: Entry) -> Draft {
  Draft {
    name: entry.name,
    number: entry.measure.amount.as_typed(),
    unit: entry.measure.unit,
    picked_shape: entry.shape,
    picked_color: entry.color,
  }
}

pub fn Draft.measure(self) -> Measure {
  claim succeeds == (read_size(@number, @unit) returns typed and is_in_reach(typed.length()))
  claim if succeeds { result == read_size(@number, @unit) }

  // A plain number is just that many of the chosen unit, and is accepted if that's on the ladder.
  claim if Amount.parse(@number) returns typed {
    succeeds == is_in_reach(Measure { amount: typed, unit: @unit }.length())
      and if succeeds {
        number_in(@number) == result.amount.number() and result.unit == @unit
      }
  }

  measure = read_size(@number, @unit)
  if not bottom().is_at_most(measure.length()) { fail Problem.too_small }
  if not measure.length().is_at_most(top()) { fail Problem.too_large }
  measure
}

pub fn Draft.entry(self) -> Entry {
  spec given = unicode.trim(@name)
  spec is_too_long = given.char_count() > max_name_length

  claim succeeds == (not given.is_blank() and not is_too_long and @measure() succeeds)
  claim if fails Problem.long_name { is_too_long }
  claim if succeeds { result.name == given and result.measure == @measure() }
  claim if succeeds and @picked_shape is some(picked) { result.shape == picked }

  trimmed = unicode.trim(@name)
  if trimmed.is_blank() { fail Problem.no_name }
  name = Name.of(trimmed) else fail Problem.long_name
  Entry { name, measure: @measure(), shape: @shape(), color: @color() }
}
