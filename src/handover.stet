// Works out which modules keep running through a patch, and take new versions of their imports.
part handover_proof

import ./imports { ImportGraph, does_accept, loaded_among }
import ./rules

// The module `to` isn't rerun, and takes the new versions of these imports.
pub data Handover { to: Text, modules: List<Text> }

// Lists the handovers in the order in which their receivers ran at page load.
pub fn handovers_after(page: ImportGraph, rerun: [Text]) -> List<Handover> {
  proved require every name in rerun { rules.is_loaded(page, name) }
  claim rules.hands_over_what_is_due(page, rerun, result)
  claim rules.has_receivers_as_loaded(page, result)

  if page.accepted_imports.is_empty() { return [] }

  stale = Set.of(loaded_among(rerun, page.numbers))
  var handed = Map<Int, List<Text>>()
  for at, name in rerun {
    invariant has_due(page, stale, handed, rerun[..at])

    receivers = receivers_of(page, page.numbers[name], stale).keys()
    spec before = handed
    for done, receiver in receivers {
      invariant every other: Int {
        handed.has(other) == (before.has(other) or receivers[..done].has(other))
          and handed_to(handed, other)
            == if receivers[..done].has(other) {
              handed_to(before, other) + [name]
            } else {
              handed_to(before, other)
            }
      }

      handed.get_or_insert(receiver, []).push(name)
    }

    proof one_more_is_handed(page, stale, before, handed, receivers, rerun[..at], name)
    prove rerun[..at + 1] == rerun[..at] + [name]
  }

  prove has_due(page, stale, handed, rerun)
  order = handed.keys().sorted_by(receiver => page.load_positions[receiver])
  handovers =
    order.map(receiver => Handover { to: page.modules[receiver].name, modules: handed[receiver] })
  prove rules.has_no_repeats(order)
  prove every receiver in order {
    any handover in handovers { handover.to == page.modules[receiver].name }
  }

  prove every receiver, module in page.modules {
    if not rerun.has(module.name) and rules.due_to(page, module.name, rerun).size > 0 {
      order.has(receiver)
    }
  }

  handovers
}

// One that accepts its own replacement is handed to nobody, since its importers are left alone.
fn receivers_of(page: ImportGraph, module: Int, stale: Set<Int>) -> Set<Int> {
  proved require 0 <= module < page.modules.size
  claim every other: Int {
    result.has(other)
      == (does_accept(page.modules, other, module)
        and not page.modules[module].accepts
        and not stale.has(other))
  }

  if page.modules[module].accepts { return Set() }
  accepting =
    page.importers[module].filter(importer => page.accepted_imports.has((importer, module)))
  prove every other: Int {
    if does_accept(page.modules, other, module) {
      page.importers[module].has(other) and accepting.has(other)
    }
  }

  Set.of(accepting.filter(importer => not stale.has(importer)))
}
