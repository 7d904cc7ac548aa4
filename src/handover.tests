import ./sketch { graph_of }

// Returns the handovers in words, as in "store < slice reducer".
fn handovers_of(sketch: Str, rerun: Str, entries: Str = "main") -> List<Text> {
  handovers_after(graph_of(sketch, entries), rerun.words().map(word => copy word))
    .map(handover => "{handover.to} < {handover.modules.join(" ")}")
}

test "a module is handed its rerun imports once each, in the order in which they reran" {
  sketch = "main > +a +b +~c +a +idle +~a; a; b; c; idle"
  expect handovers_of(sketch, "c a b") == ["main < c a b"]
}

test "a module that's rerun is handed nothing" {
  expect handovers_of("main* > +a +main; a", "a main").is_empty()
}

test "a module that accepts its own replacement is handed to nobody" {
  expect handovers_of("main > +a; a*", "a").is_empty()
  expect handovers_of("main > +a +b; a*; b", "a b") == ["main < b"]
}

test "handovers come in the order in which their receivers loaded" {
  sketch = "old > +a; page > +a; chat > +a; main > ~page store +a; store > +b; a; b"
  expect handovers_of(sketch, "a b", entries: "main chat")
    == ["store < b", "main < a", "chat < a", "page < a", "old < a"]
}
