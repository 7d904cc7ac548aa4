// Works out which modules keep running through a patch, and take new versions of their imports.
import ./imports { ImportGraph, loaded_among }

// The module `to` isn't rerun, and takes the new versions of these imports.
pub data Handover { to: Text, modules: List<Text> }

// Lists the handovers in the order in which their receivers ran at page load.
pub fn handovers_after(page: ImportGraph, rerun: [Text]) -> List<Handover> {
  if page.accepted.is_empty() { return [] }

  stale = Set.of(loaded_among(rerun, page.numbers))
  var handed = Map<Int, List<Text>>()
  for name in rerun {
    for receiver in receivers_of(page, page.numbers[name], stale) {
      handed.get_or_insert(receiver, []).push(name)
    }
  }

  receivers = handed.keys().sorted_by(receiver => page.load_positions[receiver])
  receivers.map(receiver => Handover { to: page.modules[receiver].name, modules: handed[receiver] })
}

// One that accepts its own replacement is handed to nobody, since its importers are left alone.
fn receivers_of(page: ImportGraph, module: Int, stale: Set<Int>) -> Set<Int> {
  if page.modules[module].accepts { return Set() }
  accepting = page.importers[module].filter(importer => page.accepted.has((importer, module)))
  Set.of(accepting.filter(importer => not stale.has(importer)))
}
