// The rule for memory: how much of it the history may take, and when it has to give some back so
// that a save can be taken. This only decides, and src/session.stet does the forgetting.
import json { Json }
import runtime
import ./history { overhead }

data Share { parts: Int, out_of: Int }

fn Share.of(self, size: Int) -> Int { size / @out_of * @parts }

// With plenty of memory, the history takes the smaller of this size and this share of the limit.
const full_history_size = 64 << 20
const full_history_share = Share { parts: 1, out_of: 8 }

// Making room stops at this share of the limit. The last few small batches would free next to
// nothing, and a preview may still need them.
const least_history_share = Share { parts: 1, out_of: 256 }

// The runtime refuses to copy a batch once this share of the limit is in use.
const usable_share = Share { parts: 3, out_of: 4 }

// The sizes of batches are rough, so they get only this share of what the connections leave.
const trusted_share = Share { parts: 1, out_of: 2 }

// Beside the line itself, a save's text is held by the parsed request and by the history's copy.
const copies_of_text = 2

const quotes_per_string = 2

pub fn max_history_size() -> Int {
  limit = runtime.read(:memory_limit) else return full_history_size
  min(full_history_size, full_history_share.of(limit))
}

// If this line is a save, and a history of this size leaves too little memory to parse and publish
// it, returns the size that the history has to shrink to. No room is made for a subscription, as
// one preview's hashes could then cost another its batches.
pub fn size_leaving_room_for(line: [u8], history_size: Int) -> Int? {
  limit = try runtime.read(:memory_limit)
  held_by_connections = (try runtime.read(:memory)) - (try runtime.read(:memory_long_lived))
  room = trusted_share.of(usable_share.of(limit) - held_by_connections)
  max_size = max(room - needed_to_publish(line), least_history_share.of(limit))
  if history_size > max_size and is_publish(line) { max_size } else { none }
}

// This goes by the line alone, since parsing it may be what runs out of memory.
fn needed_to_publish(line: [u8]) -> Int {
  strings = line.count(byte => byte == '"') / quotes_per_string
  copies_of_text * line.size + overhead * strings
}

data Header { kind: Text }
Header is Json { kind as "type" }

// This skips the other members, so it takes no memory for them. A malformed line is left for
// `protocol.parse` to report.
fn is_publish(line: [u8]) -> Bool {
  header = json.decode<Header>(line) catch _ { return false }
  header.kind == "publish"
}
