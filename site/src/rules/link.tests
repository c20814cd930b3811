import ./examples { entry }

test "a link brings its entries back as they were" {
  entries: List<Entry> = [entry("Zoë's \"cat\" #1 & 🐈", "18.5", :inch, :cat, :gray)]
  link = pack(entries)
  expect unpack(link) == entries
  expect unpack(link[..link.size - 4]) is none
}

test "a link can't bring in what the form would refuse" {
  (good, bad) = each((`"exponent":0`, `"exponent":30`), (`"digits":2`, `"digits":0`), ("Cat", " "))
  text = json.encode([entry("Cat", "2", :foot, :cat, :gray)][..])
  expect unpack(prefix + codec.base64_url(text)) is not none
  expect unpack(prefix + codec.base64_url(text.replace(good, bad))) is none
}
