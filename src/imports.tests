import ./sketch { graph_of }

test "each importer of a module is found" {
  page = graph_of("main > app util; app* > util app; util")
  expect page.importers == [[], [0, 1], [0, 1]]
}

test "importing a module doesn't make it loaded" {
  page = graph_of("main > lazy")
  expect page.numbers.keys() == ["main"]
  expect page.imports == [[]]
}

expect graph_of("main > app; app; app*") fails :listed_twice("app")
expect graph_of("app > main") fails :entry_not_loaded("main")
