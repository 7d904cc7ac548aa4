// The messages on the wire. Each is one line of JSON, whose member "type" says which it is.
import json { Json }

pub const max_line_size = 8 << 20

// What a client sends.
pub type Request = publish(Publish)
pub Request is Json { tag = :member("type") }

pub data Publish { changed: List<Text> }

// What the broker sends. An error is the last message on its connection.
pub type Message = published(Receipt) | error(Problem)
pub Message is Json { tag = :member("type") }

pub data Receipt { batch: Int }
pub data Problem { reason: Text }

// An unknown member is refused, since a misspelled one would otherwise change nothing, silently.
pub fn parse(line: [u8]) -> Request fails Problem {
  json.decode_strict<Request>(line) catch e { fail Problem { reason: e.public_message() } }
}

pub fn Message.line(self) -> Text { "{json.encode(self)}\n" }
