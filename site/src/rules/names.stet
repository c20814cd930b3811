// How a thing's name reads in a sentence.
import unicode
import ./thing { Entry }

// A name as it reads in the middle of a sentence, so that "The Moon" becomes "the Moon".
pub fn mid_sentence(entry: Entry) -> Text {
  spec words = unicode.words(entry.name)

  // A person's name is just as it was typed, unless its second word begins with a to z.
  claim if entry.shape == :person and result != entry.name {
    words.size >= 2 and words[1].size > 0 and 'a' <= words[1][0] <= 'z'
  }

  name = entry.name
  if entry.shape == :person and not is_description(name) { return name }
  (first, some(rest)) = name.cut(' ') else return name
  if first is not ("A" | "An" | "The" | "Our" | "My" | "One") { return name }
  "{first.lower_ascii()} {rest}"
}

// "Our teacher" describes someone, but "An Nguyen" and "My Linh" are what they're called.
fn is_description(name: Str) -> Bool {
  second = unicode.words(name).get(1) else return false
  second.get(0) is some('a'..='z')
}
