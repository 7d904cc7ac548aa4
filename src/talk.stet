// Handles one connection. Each preview works through the history in its own task, so a slow one
// holds up nobody else.
import net
import tasks
import server/listener { Connection }
import ./protocol { Message, Problem, max_line_size }
import ./session { Session, batch_published, make_room_for }

// A socket holds less than this, so only a client that goes on sending is cut short by it.
const max_unread_size = 8 * max_line_size

pub const options: listener.Options = listener.Options {
  idle_timeout: forever,  // Hours may pass between two saves.
  read_timeout: 60s,
  shutdown_timeout: 4s,
  evict_when_full: :never,  // A watcher says nothing until the first save.
  files_per_connection: 0,
  memory_per_connection: 8 << 20,  // about the graph of a page with 5,000 modules

  // A preview holds two graphs as it subscribes again, which can take 64 times a line's size.
  limits: tasks.Limits { cpu: :per_slice(10s), memory: 72 * max_line_size },
}

pub fn handle_connection(edit connection: Connection) {
  // No line is parsed until there's room for it.
  claim before protocol.parse(parsed) { last make_room_for(line) returned _ and line == parsed }

  converse(edit connection) catch e {
    match e {
      Problem(problem) => connection.send(Message.error(problem).line())
      listener.EndReason(end) => {
        if end is :aborted {
          // A refusal still ends the work, though nobody can be told of it.
          publish_unanswered(unread_input(connection)) catch Problem(_) {}
        }

        fail end
      }
    }
  }
}

fn converse(edit connection: Connection) {
  // There's one session, and it catches up before each wait. If it can't, the connection ends.
  claim Session.new.calls.size <= 1
  claim before Connection.read_line_or {
    Session.catch_up.calls.size == Connection.read_line_or.calls.size + 1
      and Session.catch_up never failed
  }

  // It waits in no other way. Each line is replied to as it came, and a refusal is the last.
  claim never uses network.io except [Connection.read_line_or, Session.catch_up, reply]
  claim after Connection.read_line_or returned some(received) { reply(line: received) called }
  claim before Connection.read_line_or { reply never failed }

  claim never uses Connection.send except [Session.catch_up, reply]

  var client = Session()
  loop {
    client.catch_up(edit connection)
    connection.mark_idle()  // A shutdown doesn't wait for a connection that is between requests.
    line = connection.read_line_or(max_line_size, batch_published, () => client.is_behind())
      else continue
    reply(edit connection, edit client, line)
  }
}

fn reply(edit connection: Connection, edit client: Session, line: [u8]) {
  // The session is given the request that was read, and its answer is sent, once.
  claim before Session.answer(_, request) {
    last protocol.parse(given) returned parsed and given == line and request == parsed
  }

  claim before Connection.send(_, sent) {
    last Session.answer returned answer and protocol.is_line_of(sent, answer)
  }

  claim if succeeds {
    Session.answer.calls.size == 1 and Connection.send.calls.size == 1
  }

  make_room_for(line)
  connection.send(client.answer(protocol.parse(line)).line())
}

// Once a send has failed, a Connection won't read any more, so this goes to its socket. There's one
// deadline for all the reads, or a stuck client could stay connected by sending now and then.
fn unread_input(connection: Connection) -> List<u8> {
  var input = copy connection.buffered()
  tasks.limit_waits(1s, () => {
    while input.size < max_unread_size {
      if Net.read(connection.socket, edit input, max_line_size) is not :ok(_) { break }
    }
  })

  input
}

// A client can't be answered any more, but the previews still need the saves that it had sent.
fn publish_unanswered(input: [u8]) {
  var client = Session()
  end = input.find_last('\n') else return
  for line in input[..end].split('\n') {
    if (line.strip_suffix("\r") else line).size > max_line_size { return }
    make_room_for(line)
    request = protocol.parse(line)
    if request is :publish(_) { _ = client.answer(request) }
    if not tasks.yield_now() { return }
  }
}

// The listener calls this whenever a connection ends, unless handle_connection returned normally.
pub fn send_goodbye(socket: net.Conn, end: listener.EndReason) {
  reason: Text = match end {
    :full => "the broker is full"
    :idle => "the rest of the line didn't arrive"
    :too_long => "a line can have at most {max_line_size} bytes"
    :draining => "the broker is shutting down"
    :stopped(_) | :closed | :aborted => return
  }

  _ = Net.write(socket, Message.error(Problem { reason }).line())
}
