const darija = LanguageListing { name: "Darija" }
const tamazight = LanguageListing { name: "Tamazight", also: ["Berber", "Amazigh"] }

test "a language is found by each of its names, and by no other" {
  glossary = Glossary.new([darija, tamazight])
  expect glossary.find("darija") == 0
  expect glossary.find(each("Tamazight", "BERBER", " Amazigh\u{200f}")) == 1
  expect glossary.find(each("Tamazigt", "Bérber", "Darija and Berber", "")) is none
}

test "a name can't be on the list twice, even for one language" {
  (name, also) = each(("BERBER", "Riffian"), ("Riffian", "BERBER"))
  expect Glossary.new([tamazight, LanguageListing { name, also: [also] }]) fails ListedTwice {
    name: "BERBER",
  }

  expect Glossary.new([darija, darija]) fails ListedTwice { name: "Darija" }
  expect Glossary.new([LanguageListing { name: "Darija", also: ["darija"] }]) fails ListedTwice {
    name: "darija",
  }
}
