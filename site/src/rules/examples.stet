// The built-in examples. Their sizes are the usual textbook ones, and many are only typical or
// estimated.
import ./amount { Amount }
import ./ladder { Ladder }
import ./length { Measure, Unit }
import ./shapes { Color, Shape }
import ./thing { Entry, Thing }

pub fn entry(name: Str, number: Str, unit: Unit, shape: Shape, color: Color) -> Entry {
  amount = Amount.parse(number) catch _ { panic("an example's size isn't a number") }
  Entry { name, measure: Measure { amount, unit }, shape, color }
}

// The ladder before anything has been added to it.
pub fn bare_ladder() -> Ladder {
  things = List.filled_by(catalog.size, i => Thing.example(i, catalog[i].0, catalog[i].1))
  Ladder.of(things) else panic("the examples are out of order, or leave a stretch empty")
}

// Each example comes with something to tell the class about it.
const catalog: List<(Entry, Text)> = [
  (
    entry("A proton", "1.7", :femtometer, :proton, :red),
    "Three quarks, held together by the strongest force in nature.",
  ),
  (
    entry("A carbon nucleus", "5.5", :femtometer, :nucleus, :orange),
    "Six protons and six neutrons, forged inside a star.",
  ),
  (
    entry("A uranium nucleus", "15", :femtometer, :nucleus, :green),
    "With 238 protons and neutrons, it can barely hold itself together.",
  ),
  (
    entry("A gamma ray from lightning", "100", :femtometer, :wave, :violet),
    "One wave of the flash that a thunderstorm can fire into space.",
  ),
  (
    entry("A muonic atom", "570", :femtometer, :atom, :pink),
    "Swap hydrogen's electron for a heavier muon, and the whole atom shrinks.",
  ),
  (
    entry("A gamma ray in a PET scan", "2.4", :picometer, :wave, :teal),
    "One wave of the light that's made when matter meets antimatter.",
  ),
  (
    entry("A dentist's X-ray", "20", :picometer, :wave, :white),
    "One wave of the light that shines through your cheek.",
  ),
  (
    entry("A hydrogen atom", "106", :picometer, :atom, :blue),
    "About nine in every ten atoms in the universe are hydrogen.",
  ),
  (
    entry("A water molecule", "275", :picometer, :water, :red),
    "Two hydrogen atoms, holding on to one of oxygen.",
  ),
  (
    entry("A buckyball", "1", :nanometer, :buckyball, :gray),
    "Sixty carbon atoms, joined in the pattern of a soccer ball.",
  ),
  (
    entry("One twist of DNA", "3.4", :nanometer, :dna, :teal),
    "Each twist spells about ten letters of your genetic code.",
  ),
  (
    entry("An antibody", "14", :nanometer, :antibody, :yellow),
    "Its two arms are shaped to grab one kind of germ.",
  ),
  (
    entry("A cold virus", "30", :nanometer, :virus, :green),
    "It's far too small to see with a classroom microscope.",
  ),
  (
    entry("A flu virus", "100", :nanometer, :virus, :orange),
    "Its spikes keep changing, so there's a new vaccine each year.",
  ),
  (
    entry("A bacteriophage", "200", :nanometer, :phage, :violet),
    "This virus lands on bacteria like a tiny spacecraft.",
  ),
  (
    entry("A wave of green light", "530", :nanometer, :wave, :green),
    "Things much smaller than this are a blur in ordinary light.",
  ),
  (
    entry("An E. coli bacterium", "2", :micrometer, :bacterium, :teal),
    "When it's warm and well fed, it can split in two every 20 minutes.",
  ),
  (
    entry("A red blood cell", "8", :micrometer, :blood_cell, :red),
    "Your body makes about two million of these every second.",
  ),
  (
    entry("A grain of sunflower pollen", "30", :micrometer, :virus, :yellow),
    "Its spikes help it hitch a ride on a bee.",
  ),
  (
    entry("A cheek cell", "60", :micrometer, :cell, :pink),
    "It's about as wide as one of your hairs.",
  ),
  (
    entry("A tardigrade", "0.3", :millimeter, :tardigrade, :pink),
    "Some have survived ten days in the vacuum of space.",
  ),
  (
    entry("A snowflake", "2.5", :millimeter, :snowflake, :white),
    "It has six arms because of the way water molecules link up.",
  ),
  (entry("A ladybug", "7", :millimeter, :bug, :red), "It can eat fifty aphids in a day."),
  (
    entry("A game die", "16", :millimeter, :die, :white),
    "Its opposite faces always add up to seven.",
  ),
  (
    entry("An apple", "8", :centimeter, :apple, :red),
    "It floats, because about a fifth of it is air.",
  ),
  (
    entry("A soccer ball", "22", :centimeter, :soccer_ball, :white),
    "The classic one has 12 pentagons and 20 hexagons.",
  ),
  (
    entry("A grown-up", "1.7", :meter, :person, :orange),
    "Stretch out your arms, and they span about your own height.",
  ),
  (
    entry("A car", "4.5", :meter, :car, :red),
    "On a highway, it covers its own length about six times a second.",
  ),
  (
    entry("A school bus", "12", :meter, :bus, :yellow),
    "Its yellow was chosen to be easy to see at dawn.",
  ),
  (
    entry("A blue whale", "30", :meter, :whale, :blue),
    "It's the largest animal alive, and it lives on tiny krill.",
  ),
  (
    entry("The Saturn V rocket", "111", :meter, :rocket, :white),
    "It launched the first people to walk on the Moon.",
  ),
  (
    entry("The Eiffel Tower", "330", :meter, :eiffel_tower, :tan),
    "It grows a little in summer, as its iron warms up.",
  ),
  (
    entry("The Burj Khalifa", "828", :meter, :tower, :gray),
    "The sun sets minutes later at its top than at its foot.",
  ),
  (
    entry("The Golden Gate Bridge", "2.7", :kilometer, :bridge, :red),
    "The wire in its two cables would go around the Earth three times.",
  ),
  (
    entry("Mount Everest", "8,849", :meter, :mountain, :gray),
    "That's its height above the sea. Its summit has fossils of sea creatures.",
  ),
  (
    entry("The island of Singapore", "50", :kilometer, :island, :teal),
    "About six million people live here.",
  ),
  (
    entry("The island of Hawaii", "150", :kilometer, :island, :green),
    "Five volcanoes built it, and it's still growing.",
  ),
  (entry("A hurricane", "600", :kilometer, :hurricane, :white), "The eye at its center is calm."),
  (
    entry("The Moon", "3,475", :kilometer, :moon, :gray),
    "It drifts about 4 cm farther from us each year.",
  ),
  (
    entry("The Earth", "12,742", :kilometer, :earth, :blue),
    "Everyone you have ever met lives here.",
  ),
  (
    entry("Neptune", "49,244", :kilometer, :planet, :blue),
    "It has the fastest winds of any planet around the Sun.",
  ),
  (
    entry("Jupiter", "139,820", :kilometer, :planet, :tan),
    "It weighs more than twice as much as the other planets put together.",
  ),
  (
    entry("Saturn with its rings", "274,000", :kilometer, :saturn, :yellow),
    "The rings are ice, and in places they're only ten meters thick.",
  ),
  (
    entry("The Sun", "1,391,000", :kilometer, :star, :yellow),
    "It holds 99.8% of all the mass in the solar system.",
  ),
  (
    entry("The star Pollux", "12,500,000", :kilometer, :star, :orange),
    "It's the nearest giant star to the Sun.",
  ),
  (
    entry("The star Aldebaran", "62,000,000", :kilometer, :star, :orange),
    "Look for it as the eye of Taurus, the bull.",
  ),
  (
    entry("The Earth's orbit", "2", :astronomical_unit, :orbit, :blue),
    "You ride around it at 30 km a second.",
  ),
  (
    entry("The star Betelgeuse", "7", :astronomical_unit, :star, :red),
    "In the Sun's place, it would swallow Mars.",
  ),
  (entry("Neptune's orbit", "60", :astronomical_unit, :orbit, :teal), "One lap takes 165 years."),
  (
    entry("The heliosphere", "240", :astronomical_unit, :bubble, :blue),
    "Voyager 1 took 35 years to leave this bubble of the Sun's wind.",
  ),
  (
    entry("Sedna's orbit", "1,000", :astronomical_unit, :long_orbit, :red),
    "This small, icy world takes about 11,000 years to go around.",
  ),
  (
    entry("A light-month", "5,270", :astronomical_unit, :beam, :yellow),
    "Light goes this far in a month, at 300,000 km a second.",
  ),
  (
    entry("The Cat's Eye Nebula", "0.4", :light_year, :nebula, :teal),
    "A dying star has puffed off this bright heart of gas.",
  ),
  (
    entry("The Oort Cloud", "3", :light_year, :bubble, :white),
    "A shell of comets that's thought to surround the Sun.",
  ),
  (
    entry("The Orion Nebula", "24", :light_year, :nebula, :pink),
    "New stars are being born in it, and you can see it without a telescope.",
  ),
  (
    entry("Omega Centauri", "150", :light_year, :cluster, :yellow),
    "About ten million stars are packed into this ball.",
  ),
  (
    entry("The Local Bubble", "1,000", :light_year, :bubble, :violet),
    "Exploding stars cleared this hollow, and we're passing through it.",
  ),
  (
    entry("Barnard's Galaxy", "7,000", :light_year, :cluster, :blue),
    "This dwarf galaxy is one of our near neighbors.",
  ),
  (
    entry("The Triangulum Galaxy", "60,000", :light_year, :galaxy, :teal),
    "On the darkest nights, sharp eyes can just make it out.",
  ),
  (
    entry("The Milky Way", "100,000", :light_year, :galaxy, :blue),
    "This is home. The Sun is one of its hundred billion stars or more.",
  ),
  (
    entry("The galaxy Malin 1", "650,000", :light_year, :galaxy, :violet),
    "It's one of the largest spirals known, and very faint.",
  ),
  (
    entry("The way to Andromeda", "2.5e6", :light_year, :beam, :white),
    "The light that reaches us tonight set out before our species existed.",
  ),
  (
    entry("The Local Group", "1e7", :light_year, :galaxies, :blue),
    "The Milky Way, Andromeda and dozens of smaller galaxies.",
  ),
  (
    entry("The Coma Cluster", "2e7", :light_year, :galaxies, :yellow),
    "Its speeding galaxies gave an early hint of dark matter.",
  ),
  (
    entry("The Virgo Supercluster", "1.1e8", :light_year, :galaxies, :pink),
    "Our Local Group is one of about a hundred groups in it.",
  ),
  (
    entry("Laniakea", "5.2e8", :light_year, :web, :yellow),
    "Its name means “immense heaven”, and it holds 100,000 galaxies.",
  ),
  (
    entry("A patch of the cosmic web", "1e25", :meter, :web, :violet),
    "Galaxies gather in threads. Farther out, it's much the same everywhere.",
  ),
]
