import json
import ./project { Project }

test "a match is of whole words and whole numbers" {
  expect has_text("win-x64/node_pdb.zip", each("pdb", "win", "zip", "x64/node", "64", "_pdb."))
  expect not has_text("app-debug.zip", each("deb", "bug", "pp-debug", "app-debu"))
  expect has_text("Miniconda3-py312_24.9.exe", each("py312", "py", "312", "miniconda", "24.9"))
  expect not has_text("Miniconda3-py312_24.9.exe", each("py31", "12", "4.9"))
}

test "a match that cuts a word doesn't hide a later one, even one that overlaps it" {
  expect has_text("debug/app.deb", "deb")
  expect has_text("11.1.1", "1.1")
}

test "neither the case of A to Z nor spaces around the text matter" {
  expect has_text("Node.Msi", each(".MSI", " .msi ", "\u{3000}node\u{a0}"))
  expect not has_text("Édition.zip", "édition")
  expect has_text("My App.zip", "my app") and not has_text("My App.zip", "myapp")
}

test "a blank text matches nothing, and there are no wildcards" {
  expect not has_text(each("My App.zip", ""), each("", " ", "\u{3000}", "*", "*.zip", "app?zip"))
}

test "a match can start or end anywhere in Chinese" {
  expect has_text("app-x64便携版.zip", each("便携", "携", "版.zip", "x64"))
}

test "a saved project keeps its choices in order, unless two share an id" {
  first = Choice { id: 2, effect: :tables_only, text: "pdb", audience: :windows }
  project = Project { choices: [first, Choice { id: 1, effect: :prefer }] }
  expect Project.read(json.encode(project)) == project
  expect Project.read(json.encode(Project { choices: [first, first] })) is none
}
