import ./sketch { graph_of }

fn order_of(sketch: Str, stale: Str) -> Text {
  page = graph_of(sketch)
  rerun_order(page, stale.words().map(name => page.numbers[name])).join(" ")
}

test "a module waits for its longest chain of imports" {
  expect order_of("main* > c a; a > b; b > c; c", "c main b a") == "c b a main"
}

test "a module waits for an accepting import too" {
  expect order_of("main* > app util; app* > util; util", "util main app") == "util app main"
}

test "unrelated modules rerun as they were loaded, however they were listed" {
  expect order_of("theme*; main > reset theme; reset*", "theme reset") == "reset theme"
}

test "a circle runs as it did when the page loaded" {
  expect order_of("main* > a; a > b; b > c; c > a", "a b c main") == "c b a main"
  expect order_of("main* > b; a > b; b > c; c > a", "a b c main") == "a c b main"
}

test "a circle keeps that order if the page reached it through a module that isn't rerun" {
  sketch = "main* > a; a > w b; w > app; app* > c; b > c a; c > b"
  expect order_of(sketch, "c app b a main") == "b c a app main"
}

test "a circle is broken at an accepting module, even if the page entered it elsewhere" {
  expect order_of("main* > store; store > app; app* > store", "app store main") == "store app main"
}

test "a circle through a module that isn't rerun doesn't count" {
  sketch = "main > theme; theme* > menu; menu > button; button* > theme"
  expect order_of(sketch, "button theme") == "theme button"
}
