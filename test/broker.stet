// What the scripts share: starting the built broker, a client on a real socket, and lines and names
// to send it. A script is given the program's path in PROGRAM, and a free port in PORT.
import exec
import json { Json }
import net
import tasks
import unix

pub const max_line_size = 8 << 20

// Runs the checks against a new broker, with this memory limit or else the machine's.
pub fn with_broker<E>(port: net.Port, memory: Setting?, checks: fn() fails E) {
  var variables = List<exec.EnvVar>()
  if memory is some(value) { variables.push(exec.EnvVar { name: "STET_MEMORY", value }) }

  program = Env.get("PROGRAM") else panic("PROGRAM isn't set")
  command = exec.any_program(program, ["--port", "{port}"])
  start = exec.Start { output: :pipe, error: :inherit, settings: variables }
  :started(broker) = exec.start(command, start) else panic("the broker didn't start")
  if Exec.stream(broker, :output)?.next() is none { panic("the broker didn't start") }

  checks()

  // On Windows, :term is a kill.
  stopped = exec.stop(broker, :term, 10s)
  if stopped is not :exited(0) and Process.system() is not :windows {
    panic("the broker didn't stop cleanly")
  }
}

pub data Module {
  name: Text,
  imports: List<Text> = [],
  lazy_imports: List<Text> = [],
  accepts: Bool = false,
  accepted_imports: List<Text> = [],
  hash: Text? = none,
}

pub Module is Json { omits_defaults = true }

pub data Handover is Json { to: Text, modules: List<Text> }

pub type Client { socket: net.Conn, unread: List<u8> = [] }

pub fn Client.new(port: net.Port) -> Client { Client { socket: net.connect("127.0.0.1", port) } }

pub fn Client.send(self, line: Str) { @socket.add("{line}\n".bytes) }

pub fn Client.receive(edit self) -> Text {
  var end = @unread.find_or_end('\n')
  while end == @unread.size {
    received = tasks.limit_waits(60s, () => @socket.next())
    @unread.extend(received else panic("the broker hung up"))
    end += @unread[end..].find_or_end('\n')
  }

  line = @unread[..end].utf8_lossy()
  @unread.remove_range(0, end + 1)
  line
}

// Sends this with no newline and closes the sending side. Expects the broker to hang up in silence.
pub fn Client.break_off_after(self, text: Str) {
  @socket.add(text.bytes)
  Net.shutdown(@socket)
  if tasks.limit_waits(60s, () => @socket.next()) is not none { panic("the broker replied") }
}

pub fn Client.expect_line(edit self, expected: Str) {
  line = @receive()
  if line != expected {
    panic("expected {expected.first_bytes(99)}, got {line.first_bytes(99)}")
  }
}

pub fn Client.subscribe(
  edit self,
  modules: List<Module>,
  other_entries: List<Text> = [],
  since: Int? = none,
) {
  line = json.object()
    .put("type", "subscribe")
    .put("entry", modules[0].name)
    .put("other_entries", other_entries)
    .put("modules", modules)
  @send(if since is some(batch) { line.put("since", batch).finish() } else { line.finish() })
  reply = @receive()
  if not reply.starts_with(`{"type":"subscribed"`) { panic("a subscription got {reply}") }
}

// Returns the batch's number.
pub fn Client.publish(edit self, changed: List<Text>, hashes: Map<Text, Text> = Map()) -> Int {
  @send(publication(changed, hashes))
  json.parse(@receive()).at("batch").int()
}

// Sends a save this many times, in bursts, and expects a receipt for each.
pub fn Client.publish_repeatedly(edit self, save: Str, count: Size) {
  for sent in 0..count by 500 {
    burst = min(500, count - sent)
    @send(List.filled(burst, save).join("\n"))
    for _ in 0..burst {
      reply = @receive()
      if not reply.starts_with(`{"type":"published"`) { panic("a save got {reply}") }
    }
  }
}

pub fn publication(changed: List<Text>, hashes: Map<Text, Text> = Map()) -> Text {
  line = json.object().put("type", "publish").put("changed", changed)
  if hashes.is_empty() { line.finish() } else { line.put("hashes", hashes).finish() }
}

pub fn patch(batch: Int, rerun: List<Text>, handovers: List<Handover> = []) -> Text {
  line = json.object().put("type", "patch").put("batch", batch).put("rerun", rerun)
  if handovers.is_empty() { line.finish() } else { line.put("handovers", handovers).finish() }
}

pub fn reload(batch: Int, path: List<Text>) -> Text {
  json.object().put("type", "reload").put("batch", batch).put("path", path).finish()
}

pub fn numbers(count: Size) -> List<Text> { List.filled_by(count, i => "{i}") }

// Each has three symbols.
pub fn short_names(count: Size) -> List<Text> {
  // '#' to '~'
  symbols = List.filled_by(92, i => Char(u8(35 + i))).filter(symbol => symbol != '\\')
  base = symbols.size
  List.filled_by(
    count,
    i => "{symbols[i / base / base]}{symbols[i / base % base]}{symbols[i % base]}",
  )
}

pub fn hashed_alike(names: [Text], hash: Str) -> Map<Text, Text> {
  Map.of(names, name => (name, hash))
}

// Each module imports the next, and the last imports the entry point.
pub fn ring(size: Size, entry_accepts: Bool) -> List<Module> {
  List.filled_by(size, i => Module {
    name: "{i}",
    imports: ["{(i + 1) % size}"],
    accepts: i == 0 and entry_accepts,
  })
}
