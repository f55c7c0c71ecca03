fn folders_named(names: [Text]) -> Folders {
  var folders = Folders.new()
  for name in names { folders.add(name) }
  folders
}

test "folders overlap if their names match, or one begins with the other and a slash" {
  (one, other) = each(
    ("S:/Deals", "S:/Deals/Acme/2026"),
    ("S:/Deals", `s:\deals\\`),
    ("S:/Deals", "S:/Deals//Acme"),
    ("S:/Deals", "S:/De\u{200b}als/\u{200b}"),
    ("S:/Deals", "S:/Deals /"),
    ("S:/Deals /", "S:/Deals /Acme"),
    ("S:/Big  Deals", "S:/big\u{a0}deals/Acme"),
    ("S:/ΟΔΟΣ", "S:/οδος/α"),
    ("S:/", "S:/Deals"),
    ("/", "/d/Sales"),
  )
  expect folders_named([one]).overlapping(other) == [one]
  expect folders_named([other]).overlapping(one) == [other]
}

test "no other folders overlap" {
  folders =
    folders_named(["S:/Deals2", "S:/Deal", "S:/Deals Old", "T:/Deals", "Deals", "/S:/Deals"])
  expect folders.overlapping("S:/Deals").is_empty()
  expect folders_named(["S:/Deals/Acme"]).overlapping("S:/Deals/Beta").is_empty()
}

test "overlapping folders come once each, in the order that they were added" {
  names: List<Text> = ["a/b/c//d", "a/b/", "a", "a/b/c"]
  expect folders_named(names).overlapping("a/b") == names
}
