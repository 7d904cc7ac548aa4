// A short way for tests to write an import graph.
import ./imports { ImportGraph, Module }

// In "main > app util; app* > util; util", main imports app and util, and app accepts. In
// "main > ~help", the import is lazy. In "main > +app +~help", both imports are accepted. In
// "app=a1* > util", app has the hash a1.
pub fn modules_of(sketch: Str) -> List<Module> {
  sketch.split(';').map(part => {
    (head, imported) = part.cut('>')
    words = (imported else "").words().list()
    names = words.map(word => copy word.trim_prefix("+"))
    (file, hash) = head.trim().trim_suffix("*").cut('=')
    Module {
      name: file,
      hash,
      imports: names.filter(name => not name.starts_with("~")),
      lazy_imports: names.filter_map(name => copy try name.strip_prefix("~")),
      accepts: head.contains("*"),
      accepted_imports: words.filter_map(
        word => copy (try word.strip_prefix("+")).trim_prefix("~")
      ),
    }
  })
}

pub fn graph_of(sketch: Str, entries: Str = "main") -> ImportGraph {
  ImportGraph(entries.words().map(word => copy word), modules_of(sketch))
}
