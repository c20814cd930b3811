import ./examples { entry }
import ./helpers { length_of, numbered }
import ./size { read_size }

test "a size is shown in the unit that suits it" {
  expect length_text(length_of("2", :foot), :metric) == "61 cm"
  expect length_text(length_of("500", :micrometer), :metric) == "0.5 mm"
  expect length_text(length_of("1,391,000", :kilometer), :metric) == "1.39 million km"
  expect length_text(length_of("1e25", :meter), :metric) == "1.06 billion light-years"
  expect length_text(length_of("1", :light_year), :metric) == "1 light-year"
  expect length_text(length_of("60", :centimeter), :imperial) == "1.97 ft"
  expect length_text(length_of("12,742", :kilometer), :imperial) == "7,920 mi"
  expect length_text(length_of("1", :nanometer), :imperial) == "3.94 × 10⁻⁸ in"
  expect length_text(length_of("1.7", :femtometer), :scientific) == "1.7 × 10⁻¹⁵ m"
}

test "rounding up carries into the next unit or the next word" {
  expect length_text(length_of("999.6", :meter), :metric) == "1 km"
  expect length_text(length_of("11.99", :inch), :imperial) == "1 ft"
  expect length_text(length_of("999,600", :kilometer), :metric) == "1 million km"
  expect length_text(length_of("9.996", :meter), :scientific) == "1 × 10¹ m"
}

test "a size just under a tenth of a light-year doesn't read as more than that" {
  // A tenth of a light-year is 587.86 billion miles, so "588 billion mi" would pass it.
  expect length_text(length_of("587.7e9", :mile), :imperial) == "0.1 light-years"
}

fn sized(size: Str, shape: Shape) -> Entry {
  Entry { name: "It", measure: read_size(size, :meter), shape, color: :red }
}

fn rows(entries: [Entry], system: System = :imperial) -> List<Text> {
  notation = Notation(system).including(entries)
  entries.map(listed => notation.size_in_row(numbered(1, listed)))
}

fn row(size: Str, shape: Shape = :person) -> Text { rows([sized(size, shape)])[0] }

test "the brackets are left out just when it was typed in feet or inches, and is exact" {
  expect row(each("4'7\"", "55 in")) == "4 ft 7 in"
  expect row("4.5 ft") == "4 ft 6 in"
  expect row("5 ft 0 in") == "5 ft"
  expect row("4.58 ft") == "4 ft 7 in (4.58 ft)"
  expect row("4 ft 7 1/2 in") == "4 ft 8 in (55.5 in)"
  expect row("127 cm") == "4 ft 2 in (127 cm)"
  expect row("2 yd") == "6 ft (2 yd)"
}

test "other shapes, sizes and systems keep their three figures" {
  expect row("55 in", shape: each(Shape.all.filter(shape => shape != :person))) == "4.58 ft (55 in)"
  expect row("35.6 in") == "2.97 ft (35.6 in)"
  expect row("96.4 in") == "8.03 ft (96.4 in)"
  expect row("24 in") == "2 ft (24 in)"
  expect rows([sized("55 in", :person)], system: :metric) == ["1.4 m (55 in)"]
  expect rows([sized("55 in", :person)], system: :scientific) == ["1.4 × 10⁰ m (55 in)"]
}

test "a thing is given in feet and inches only if decimal feet would put it past a person" {
  desks = ["59.4 in", "59.5 in", "59.6 in", "60.2 in"].map(size => sized(size, :box))
  expect rows(desks + [sized("59.5 in", :person)])[..4]
    == ["4.95 ft (59.4 in)", "4.96 ft (59.5 in)", "5 ft (59.6 in)", "5.02 ft (60.2 in)"]
  expect rows(desks + [sized("60.4 in", :person)])[..4]
    == ["4.95 ft (59.4 in)", "4.96 ft (59.5 in)", "4.97 ft (59.6 in)", "5 ft (60.2 in)"]
}

// Sizes in twentieths of an inch crowd around a few whole inches, so that they often clash.
type Offset = Int where -25 <= it <= 25

test "no smaller thing reads as larger, and nothing changes without need" (
  drawn: List<(Offset, Bool)>,
) {
  middle = each(36, 55, 60, 96)
  sizes = drawn.map(((offset, is_person)) => (20 * middle + offset, is_person))
  entries = sizes.map(((size, is_person)) => {
    entry("It", "{5 * size}e-2", :inch, if is_person { :person } else { :box }, :red)
  })

  notation = Notation(:imperial).including(entries)
  labels = entries.map(labeled => notation.size_on_label(numbered(1, labeled)))
  shown = labels.map(label => read_size(label, :meter).length())
  for i, (size, is_person) in sizes {
    for j, (other, _) in sizes { expect size >= other or shown[i].is_at_most(shown[j]) }

    usual = length_text(entries[i].measure.length(), :imperial)
    expect labels[i] == model_label(size, is_person, usual, sizes)
  }
}

// `usual` is the size to three figures, and the other sizes are in twentieths of an inch.
fn model_label(size: Int, is_person: Bool, usual: Str, everything: [(Int, Bool)]) -> Text {
  if size is not 720..=1920 { return usual }
  hundredths = ((usual.cut(' ').0.to_float() else panic("it's in feet")) * 100.0).round()
  is_past_someone = everything.any(((other, is_someone)) => {
    ahead = 12.0 * hundredths - F64(100 * ((other + 10) / 20))
    is_someone
      and other is 720..=1920
      and ((other < size and ahead < 0.0) or (other > size and ahead > 0.0))
  })

  if not is_person and not is_past_someone { return usual }
  inches = (size + 10) / 20
  "{inches / 12} ft {inches % 12} in".replace(" 0 in", "")
}
