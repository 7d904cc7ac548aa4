import ./sketch { graph_of }

// Returns the plan in words, as in "patch util app", or with a handover "patch util; app < util".
fn plan_for(sketch: Str, changed: Str, entries: Str = "main") -> Text {
  match decide(graph_of(sketch, entries), changed.words().map(word => copy word)) {
    :unaffected => "unaffected"
    :patch(modules, handovers) => {
      handed = handovers.map(handover => "; {handover.to} < {handover.modules.join(" ")}")
      "patch {modules.join(" ")}{handed.join("")}"
    }
    :reload(path) => "reload {path.join(" ")}"
  }
}

test "a file that wasn't loaded changes nothing, even if it's imported" {
  expect plan_for("main > lazy", "lazy other") == "unaffected"
  expect plan_for("main", "") == "unaffected"
  expect plan_for("main > lazy app; app*", "lazy app") == "patch app"
}

test "a patch stops at the nearest accepting modules" {
  sketch = "main > app; app* > list form; list* > util; form* > field; field > util; util"
  expect plan_for(sketch, "list") == "patch list"
  expect plan_for(sketch, "field") == "patch field form"
  expect plan_for(sketch, "util") == "patch util list field form"
}

test "one path to the entry point is enough for a reload" {
  sketch = "main > app log; app* > util; log > util; util"
  expect plan_for(sketch, "util") == "reload util log main"
  expect plan_for(sketch, "app log") == "reload log main"
  expect plan_for(sketch, "main") == "reload main"
}

test "a change climbs through a lazy import, unless its module isn't loaded" {
  sketch = "main > app ~help; app* > ~page ~ghost; page > util; util; help"
  expect plan_for(sketch, "util") == "patch util page app"
  expect plan_for(sketch, "help") == "reload help main"
  expect plan_for(sketch, "ghost") == "unaffected"
}

test "a circle is broken at its lazy import, whichever module was saved" {
  sketch = "main > app; app* > router; router > ~page; page > router"
  expect plan_for(sketch, each("router", "page")) == "patch router page app"
}

test "a lazy import breaks a circle before an accepting module does" {
  expect plan_for("main > app; app* > ~page; page > app", "page") == "patch app page"
}

test "a name in both lists is an ordinary import" {
  sketch = "main > app; app* > router; router > page ~page; page > router"
  expect plan_for(sketch, "router") == "patch page router app"

  // So the circle loads from table, which is listed first.
  unused = "main; table > form; form > table; page* > form ~form"
  expect plan_for(unused, "form") == "patch form table page"
}

test "a circle that loaded with the page keeps that order, though a lazy page leads to it" {
  sketch =
    "main > app; app* > router form; router > ~page; page > table; table > form; form > table"
  expect plan_for(sketch, "form") == "patch table form page router app"
}

test "a circle below a lazy page loaded from that page" {
  sketch = "main > app; app* > ~page; table > form; form > table; page > form"
  expect plan_for(sketch, "form") == "patch table form page app"
}

test "lazy modules count as loaded in the order in which they're listed" {
  expect plan_for("main* > ~b ~a; a > b; b > a", "a") == "patch b a main"
  expect plan_for("main* > ~b ~a; b > a; a > b", "a") == "patch a b main"
}

test "a reload names a shortest path" {
  expect plan_for("main > a c; a > b; b > c; c", "c") == "reload c main"
}

test "a reload names the entry point, even if another dead end is nearer" {
  expect plan_for("main > a; a > util; stray > util; util", "util") == "reload util a main"
  expect plan_for("main > a; a > util; stray; util", "stray util") == "reload util a main"
}

test "the entry point may accept" {
  expect plan_for("main* > util; util", "util") == "patch util main"
}

test "an accepting module that imports the entry point doesn't stand in for it" {
  expect plan_for("main > app util; app* > main; util", "util") == "reload util main"
}

test "a second entry point reloads the page, unless it accepts" {
  sketch = "main > app; app* > chat; chat > util; util"
  expect plan_for(sketch, "util", entries: "main chat") == "reload util chat"
  expect plan_for(sketch, "util") == "patch util chat app"

  accepting = "main > app; app* > chat; chat* > util; util"
  expect plan_for(accepting, "util", entries: "main chat") == "patch util chat"
}

test "a reload names the nearest entry point that doesn't accept" {
  sketch = "main > nav; nav > util; chat > util; util"
  expect plan_for(sketch, "util", entries: "main chat main chat") == "reload util chat"
  expect plan_for(sketch, "util") == "reload util nav main"

  accepting = "main > nav; nav > util; chat* > util; util"
  expect plan_for(accepting, "util", entries: "main chat") == "reload util nav main"
}

test "entry points load in turn, and before any lazy module" {
  sketch = "main* > ~b; b > a; a > b; one* > a; two* > b"
  expect plan_for(sketch, "a", entries: "main one two") == "patch b a main one two"
  expect plan_for(sketch, "a", entries: "main two one") == "patch a b main two one"
}

test "each module appears once, despite circles and repeats" {
  expect plan_for("main > app; app* > a; a > b; b > a b", "b b") == "patch b a app"
}

test "a module that the entry point doesn't lead to needs an accepting one too" {
  expect plan_for("main; widget* > util; util", "util") == "patch util widget"
  expect plan_for("main > app; app* > util; stray > util; util", "util") == "reload util stray"
  expect plan_for("main; a > b; b > a", "a") == "reload a"
}

test "a store is handed its new reducer, and reloads only for its own file" {
  sketch = "main > store view; store > +reducer; reducer > slice; view* > store; slice"
  expect plan_for(sketch, "slice") == "patch slice reducer; store < reducer"
  expect plan_for(sketch, "store") == "reload store main"
}

test "a change still climbs through an import that isn't accepted" {
  sketch = "main > store; store > +reducer config; reducer > config util; config; util"
  expect plan_for(sketch, "util") == "patch util reducer; store < reducer"
  expect plan_for(sketch, "config") == "reload config store main"
}

test "an accepting module keeps running if a change reaches it only by an accepted import" {
  sketch = "main > app; app* > +theme title; title > color; theme > color; color"
  expect plan_for(sketch, "theme") == "patch theme; app < theme"
  expect plan_for(sketch, "title") == "patch title app"
  expect plan_for(sketch, "color") == "patch color theme title app"
  expect plan_for(sketch, "theme app") == "patch theme app"
}

test "the entry point is handed an import, unless that accepts its own replacement" {
  expect plan_for("main > +app; app > util; util", "util") == "patch util app; main < app"
  expect plan_for("main > +app; app* > util; util", "util") == "patch util app"
}

test "the store has its new reducer before main has the new app" {
  sketch = "main > store +app; app > reducer; store > +reducer +slice; reducer > slice; slice"
  expect plan_for(sketch, "slice") == "patch slice reducer app; store < slice reducer; main < app"
}

test "a lazy import may be accepted, but accepting an entry point doesn't prevent a reload" {
  sketch = "main > +chat +util nav +~page; nav > util; chat; util; page"
  expect plan_for(sketch, "page", entries: "main chat") == "patch page; main < page"
  expect plan_for(sketch, "chat", entries: "main chat") == "reload chat"
  expect plan_for(sketch, "util", entries: "main chat") == "reload util nav main"
}

test "an accepted import stops a climb around a circle, but is no place to break one" {
  sketch = "main* > store; store > +reducer; reducer > slice; slice > store"
  expect plan_for(sketch, "slice") == "patch slice reducer; store < reducer"
  expect plan_for(sketch, "store") == "patch slice reducer store main"
}

test "a leftover module reloads the page unless an importer accepts it, or one above it" {
  expect plan_for("main; old > +form; form > field; field", "old") == "reload old"
  expect plan_for("main; old > +form field; form > field; field", "field") == "reload field old"
  expect plan_for("main > +util; stray > util; util", "util") == "reload util stray"
  expect plan_for("main; old > +form; form > old", "old") == "patch form old"
  expect plan_for("main; old > +old", "old") == "patch old"
}
