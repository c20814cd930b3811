// The shapes that the form and a pasted list offer, and how a name suggests one.
import ./shapes { Color, Shape }

// A shape that the form offers, with its usual color and the words that suggest it.
pub data Offer { key shape: Shape, color: Color, words: Text }

pub const offers: List<Offer> = [
  Offer { shape: :ball, color: :orange, words: "ball basketball marble pea coin orange balloon" },
  Offer { shape: :box, color: :tan, words: "box cube block desk room classroom lunchbox" },
  Offer { shape: :grain, color: :tan, words: "grain sand salt crumb rock stone pebble asteroid" },
  Offer { shape: :pencil, color: :yellow, words: "pencil pen crayon ruler stick" },
  Offer { shape: :book, color: :teal, words: "book notebook textbook dictionary" },
  Offer { shape: :apple, color: :green, words: "apple fruit pumpkin tomato" },
  Offer { shape: :person, color: :teal, words: "person teacher child student me mr mrs ms miss" },
  Offer { shape: :dog, color: :tan, words: "dog puppy poodle" },
  Offer { shape: :cat, color: :orange, words: "cat kitten tiger lion" },
  Offer { shape: :bird, color: :red, words: "bird robin sparrow parrot chicken duck" },
  Offer { shape: :fish, color: :orange, words: "fish goldfish shark" },
  Offer { shape: :bug, color: :green, words: "bug ant beetle flea mite" },
  Offer { shape: :flower, color: :yellow, words: "flower sunflower daisy plant" },
  Offer { shape: :tree, color: :green, words: "tree oak maple redwood" },
  Offer { shape: :car, color: :violet, words: "car taxi" },
  Offer { shape: :bus, color: :yellow, words: "bus truck train" },
  Offer { shape: :house, color: :red, words: "house home shed" },
  Offer { shape: :school, color: :red, words: "school gym library hall museum" },
  Offer { shape: :tower, color: :gray, words: "tower skyscraper building" },
  Offer { shape: :mountain, color: :gray, words: "mountain mount hill volcano" },
  Offer { shape: :island, color: :green, words: "island town city country park playground field" },
  Offer { shape: :cell, color: :green, words: "cell amoeba germ" },
  Offer { shape: :planet, color: :orange, words: "planet mercury venus mars uranus pluto" },
  Offer { shape: :galaxy, color: :pink, words: "galaxy andromeda" },
]

const shapes_by_word = index_words()

fn index_words() -> Map<Text, Shape> {
  var shapes = Map<Text, Shape>()
  for offer in offers {
    for word in offer.words.split(' ') { shapes[word] = offer.shape }
  }

  shapes
}

// The last word that's known decides, so a "school bus" is a bus.
pub fn suggested_shape(name: Str) -> Shape {
  words = name.lower_ascii().replace(".", " ").replace(",", " ")
  words.split(' ').list().filter_map(word => shapes_by_word.get(word)).last() else :ball
}

pub fn usual_color(shape: Shape) -> Color {
  offers.first_where(offer => offer.shape == shape)?.color else :orange
}
