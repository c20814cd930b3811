import ./examples { entry }
import ./shapes { Shape }

fn in_sentence(name: Str, shape: Shape = :ball) -> Text {
  mid_sentence(entry(name, "1", :meter, shape, :red))
}

test "only a leading article loses its capital in a sentence" {
  expect in_sentence("The Moon") == "the Moon"
  expect in_sentence("Theo the cat") == "Theo the cat"
  expect in_sentence("A") == "A"
}

test "a person's does only before a small letter from a to z, and other shapes' always do" {
  article = each("A", "An", "The", "Our", "My", "One")
  for rest in ["Nguyen", "Đỗ", "đỗ", "élève", "2nd cousin", " Linh", "Linh thi", "(twin)"] {
    expect in_sentence("{article} {rest}", shape: :person) == "{article} {rest}"
    for shape in Shape.all.filter(other => other != :person) {
      expect in_sentence("{article} {rest}", shape: shape) == "{article.lower_ascii()} {rest}"
    }
  }

  for rest in ["aunt", "zookeeper", " teacher", "friend Linh"] {
    expect in_sentence("{article} {rest}", shape: :person) == "{article.lower_ascii()} {rest}"
  }

  expect in_sentence("Ava de Souza", shape: :person) == "Ava de Souza"
}
