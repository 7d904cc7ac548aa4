// What's been handed out partway through a patch, and why that grows as it should.
part of handover

spec fn handed_to(handed: Map<Int, List<Text>>, receiver: Int) -> [Text] {
  if handed.get(receiver) is some(names) { names } else { [] }
}

// The map has each module that isn't stale and is due any of these names, with those that it's due.
spec fn has_due(
  page: ImportGraph,
  stale: Set<Int>,
  handed: Map<Int, List<Text>>,
  names: [Text],
) -> Bool {
  (every receiver, list in handed {
    0 <= receiver < page.modules.size and not stale.has(receiver) and list.size > 0
  })
    and every receiver, module in page.modules {
      stale.has(receiver) or handed_to(handed, receiver) == rules.due_to(page, module.name, names)
    }
}

proof fn one_more_is_handed(
  page: ImportGraph,
  stale: Set<Int>,
  before: Map<Int, List<Text>>,
  after: Map<Int, List<Text>>,
  receivers: [Int],
  names: [Text],
  name: Text,
) {
  require has_due(page, stale, before, names)
  require every other: Int {
    receivers.has(other)
      == (0 <= other < page.modules.size
        and rules.accepts_import(page, page.modules[other].name, name)
        and not rules.accepts(page, name)
        and not stale.has(other))
  }

  require every other: Int {
    after.has(other) == (before.has(other) or receivers.has(other))
      and handed_to(after, other)
        == if receivers.has(other) {
          handed_to(before, other) + [name]
        } else {
          handed_to(before, other)
        }
  }

  claim has_due(page, stale, after, names + [name])
}
