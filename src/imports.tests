import ./sketch { graph_of }

test "each importer of a module is found" {
  page = graph_of("main > app util; app* > util app; util")
  expect page.importers == [[], [0, 1], [0, 1]]
}

test "importing a module doesn't make it loaded" {
  page = graph_of("main > lazy")
  expect page.numbers.keys() == ["main"]
  expect page.ordinary_imports == [[]]
}

test "an accepted import may be ordinary or lazy, and is still an import" {
  page = graph_of("main > +app util +~help +app; app > +util; util; help")
  expect page.accepted_imports == Set.of([(0, 1), (0, 3), (1, 2)])
  expect page.importers == [[], [0, 0], [0, 1], [0]]
}

test "accepting a module that isn't imported, or isn't loaded, does nothing" {
  main = Module { name: "main", imports: ["ghost"], accepted_imports: ["util", "ghost"] }
  page = ImportGraph(["main"], [main, Module { name: "util" }])
  expect page.accepted_imports.is_empty()
  expect page.importers == [[], []]
}

expect graph_of("main > app; app; app*") fails :listed_twice("app")
expect graph_of("app > main") fails :entry_not_loaded("main")
