import ./sketch { graph_of }

test "each importer of a module is found once" {
  page = graph_of("main > app util util; app* > util app; util")
  expect page.importers_of("util") == ["main", "app"]
  expect page.importers_of("app") == ["main", "app"]
  expect page.importers_of("main").is_empty()
}

test "importing a module doesn't make it loaded" {
  page = graph_of("main > lazy")
  expect page.modules.keys() == ["main"]
  expect page.importers_of("lazy").is_empty()
}

expect graph_of("main > app; app; app*") fails :listed_twice("app")
expect graph_of("app > main") fails :entry_not_loaded("main")
