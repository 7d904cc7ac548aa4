// A short way for tests to write an import graph.
import ./imports { ImportGraph, Module }

// In "main > app util; app* > util; util", main imports app and util, and app accepts. In
// "main > ~help", the import is lazy.
pub fn modules_of(sketch: Str) -> List<Module> {
  sketch.split(';').map(part => {
    (head, imported) = part.cut('>')
    names = (imported else "").words().map(word => copy word)
    Module {
      name: head.trim().trim_suffix("*"),
      imports: names.filter(name => not name.starts_with("~")),
      lazy_imports: names.filter_map(name => copy try name.strip_prefix("~")),
      accepts: head.contains("*"),
    }
  })
}

pub fn graph_of(sketch: Str, entries: Str = "main") -> ImportGraph {
  ImportGraph(entries.words().map(word => copy word), modules_of(sketch))
}
