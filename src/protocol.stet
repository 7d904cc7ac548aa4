// The messages on the wire. Each is one line of JSON, whose member "type" says which it is.
import json { Json }
import ./handover { Handover }
import ./imports { InvalidGraph, Module }

pub const max_line_size = 8 << 20

// What a client sends.
pub type Request = subscribe(Subscribe) | publish(Publish)
pub Request is Json { tag = :member("type") }

// With `since`, the batches after that one are looked at again, for the sake of modules that were
// saved between being loaded and being listed here.
pub data Subscribe {
  entry: Text,
  other_entries: List<Text> = [],  // in the order in which they run after `entry`
  modules: List<Module>,
  since: Int? = none,
}

// `hashes` may say what is in any of the files.
pub data Publish { changed: List<Text>, hashes: Map<Text, Text> = Map() }

// What the broker sends. An error is the last message on its connection.
pub type Message =
  | subscribed(Receipt)
  | published(Receipt)
  | patch(Patch)
  | reload(Reload)
  | error(Problem)

pub Message is Json { tag = :member("type") }

pub data Receipt { batch: Int }
pub data Reload { batch: Int, path: List<Text> }
pub data Problem { reason: Text }

// A patch with no handovers leaves that member out.
pub data Patch { batch: Int, rerun: List<Text>, handovers: List<Handover> = [] }
pub Patch is Json { omits_defaults = true }

// An unknown member is refused, since a misspelled one would otherwise change nothing, silently.
pub fn parse(line: [u8]) -> Request fails Problem {
  claim every request: Request {
    if json.spells(line, request) { succeeds and result == request }
  }

  json.decode_strict<Request>(line) catch e { fail Problem { reason: e.public_message() } }
}

pub fn explain(invalid: InvalidGraph) -> Problem {
  Problem {
    reason: match invalid {
      :listed_twice(name) => "the module {name} is listed twice"
      :entry_not_loaded(name) => "the entry point {name} isn't among the modules"
    },
  }
}

pub fn Message.line(self) -> Text {
  claim is_line_of(result, self)

  "{json.encode(self)}\n"
}

// The bytes are one line of JSON, which reads back as the message.
pub spec fn is_line_of(line: [u8], message: Message) -> Bool {
  line.last() == '\n' and json.spells(line[..line.size - 1], message)
}
