// What a test does as a client of the real main, on a simulated network and clock. Each connection
// has a name, and stays open. The broker's lines are written out here, and not taken from its code.
import json
import server/scenarios { write_bytes }
import ./main
import ./protocol { Request, Subscribe }
import ./sketch { modules_of }

pub fn with_broker(scenario: fn()) {
  scenarios.run(main.main, settings: ["--port", "8090"], scenario)
}

// Sends text on the named connection, and returns the lines that arrive.
pub fn exchange(connection: Str, text: Str) -> List<Text> {
  write_bytes(connection, text, 1s).bytes().utf8_lossy().lines().map(line => copy line)
}

pub fn send(connection: Str, line: Str) -> List<Text> { exchange(connection, "{line}\n") }

pub fn receive(connection: Str) -> List<Text> { exchange(connection, "") }

// In ["main=m1", "util"], both files are in the batch, and main has the hash m1.
pub fn publication(files: List<Text>) -> Text {
  var changed = List<Text>(), hashes = Map<Text, Text>()
  for file in files {
    (name, given) = file.cut('=')
    changed.push(name)
    if given is some(hash) { hashes[name] = hash }
  }

  line = json.object().put("type", "publish").put("changed", changed)
  if hashes.is_empty() { line.finish() } else { line.put("hashes", hashes).finish() }
}

pub fn publish(files: List<Text>, watcher: Str = "watcher") -> List<Text> {
  send(watcher, publication(files))
}

pub fn subscription(sketch: Str, since: Int? = none) -> Text {
  json.encode(Request.subscribe(Subscribe { entry: "main", modules: modules_of(sketch), since }))
}

pub fn subscribe(preview: Str, sketch: Str) -> List<Text> { send(preview, subscription(sketch)) }

pub fn subscribed(batch: Int) -> Text { `{"type":"subscribed","batch":` + "{batch}}" }

pub fn published(batch: Int) -> Text { `{"type":"published","batch":` + "{batch}}" }

pub fn patch(batch: Int, rerun: List<Text>) -> Text {
  `{"type":"patch","batch":` + "{batch}" + `,"rerun":` + json.encode(rerun) + "}"
}

pub fn reload(batch: Int, path: List<Text>) -> Text {
  `{"type":"reload","batch":` + "{batch}" + `,"path":` + json.encode(path) + "}"
}

pub fn error(reason: Str) -> Text { `{"type":"error","reason":` + json.quote(reason) + "}" }

// Expects that a line gets this error and nothing else, and that the connection is then closed.
pub fn expect_refused(connection: Str, line: Str, reason: Str) {
  reply = write_bytes(connection, "{line}\n", 1s)
  expect reply.bytes().utf8_lossy() == "{error(reason)}\n"
  expect reply.is_closed()
}
