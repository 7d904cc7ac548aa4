import ./sketch { graph_of }

// Returns the plan in words, as in "patch util app".
fn plan_for(sketch: Str, changed: Str) -> Text {
  match decide(graph_of(sketch), changed.words().map(word => copy word)) {
    :unaffected => "unaffected"
    :patch(modules) => "patch {modules.join(" ")}"
    :reload(path) => "reload {path.join(" ")}"
  }
}

test "a file that wasn't loaded changes nothing, even if it's imported" {
  expect plan_for("main > lazy", "lazy other") == "unaffected"
  expect plan_for("main", "") == "unaffected"
  expect plan_for("main > lazy app; app*", "lazy app") == "patch app"
}

test "a patch stops at the nearest accepting modules" {
  sketch = "main > app; app* > list form; list* > util; form* > field; field > util; util"
  expect plan_for(sketch, "list") == "patch list"
  expect plan_for(sketch, "field") == "patch field form"
  expect plan_for(sketch, "util") == "patch util list field form"
}

test "one path to the entry point is enough for a reload" {
  sketch = "main > app log; app* > util; log > util; util"
  expect plan_for(sketch, "util") == "reload util log main"
  expect plan_for(sketch, "app log") == "reload log main"
  expect plan_for(sketch, "main") == "reload main"
}

test "a change climbs through a lazy import, unless its module isn't loaded" {
  sketch = "main > app ~help; app* > ~page ~ghost; page > util; util; help"
  expect plan_for(sketch, "util") == "patch util page app"
  expect plan_for(sketch, "help") == "reload help main"
  expect plan_for(sketch, "ghost") == "unaffected"
}

test "a reload names a shortest path" {
  expect plan_for("main > a c; a > b; b > c; c", "c") == "reload c main"
}

test "a reload names the entry point, even if another dead end is nearer" {
  expect plan_for("main > a; a > util; stray > util; util", "util") == "reload util a main"
  expect plan_for("main > a; a > util; stray; util", "stray util") == "reload util a main"
}

test "the entry point may accept" {
  expect plan_for("main* > util; util", "util") == "patch util main"
}

test "an accepting module that imports the entry point doesn't stand in for it" {
  expect plan_for("main > app util; app* > main; util", "util") == "reload util main"
}

test "each module appears once, despite circles and repeats" {
  expect plan_for("main > app; app* > a; a > b; b > a b", "b b") == "patch b a app"
}

test "a module that the entry point doesn't lead to needs an accepting one too" {
  expect plan_for("main; widget* > util; util", "util") == "patch util widget"
  expect plan_for("main > app; app* > util; stray > util; util", "util") == "reload util stray"
  expect plan_for("main; a > b; b > a", "a") == "reload a"
}
