// How long the broker waits for a client that's silent, stalled or stuck, and what becomes of that
// client and the others.
import server/scenarios { checkpoint, close, send_sigterm, wait, write_bytes, write_bytes_until }
import ./client {
  error, exchange, patch, publication, publish, published, receive, reload, send, subscribe,
  with_broker,
}

with scenarios

test "a client may be silent for hours, but not in the middle of a line" {
  with_broker(() => {
    expect receive("watcher").is_empty()
    _ = subscribe("preview", "main")
    expect exchange("stalled", `{"type":`).is_empty()
    wait(8h)
    expect receive("stalled") == [error("the rest of the line didn't arrive")]
    expect publish(["main"]) == [published(1)]
    expect receive("preview") == [reload(1, ["main"])]
  })
}

test "a client that stalls within a line has 60 seconds" {
  with_broker(() => {
    expect exchange("slow", `{"type":"publish",`).is_empty()
    wait(58s)
    expect send("slow", `"changed":[]}`) == [published(1)]

    expect exchange("slow", `{"type":"publish",`).is_empty()
    wait(60s)
    expect receive("slow") == [error("the rest of the line didn't arrive")]
  })
}

test "a shutdown tells an idle client, and doesn't wait for it" {
  with_broker(() => {
    _ = subscribe("preview", "main")
    _ = publish(["a.js"])
    since = checkpoint()
    send_sigterm()
    expect since.exit_codes() == [0]
    expect checkpoint().at - since.at < 1000
    expect receive("watcher") == [error("the broker is shutting down")]
    expect receive("preview") == [error("the broker is shutting down")]
  })
}

// A save of util brings this page a patch so long that the broker soon waits to write to a preview
// that isn't reading. Such a preview is stuck.
const long_name: Text = "x".repeat(40_000)
const long_page: Text = "main > {long_name}; {long_name}* > util; util"
const saves_to_get_stuck = 5

fn get_stuck(previews: [Str]) {
  for preview in previews { _ = subscribe(preview, long_page) }
  for _ in 0..saves_to_get_stuck { _ = publish(["util"]) }
}

// What a stuck preview has yet to read.
fn long_patches() -> List<Text> {
  List.filled_by(saves_to_get_stuck, i => patch(i + 1, ["util", long_name]))
}

test "a preview that stops reading, or leaves, holds up nobody else" {
  with_broker(() => {
    _ = subscribe("stuck", long_page)
    _ = subscribe("gone", "main* > util; util")
    _ = subscribe("lively", "main* > util; util")
    close("gone")
    for batch in 1..=saves_to_get_stuck {
      expect publish(["util"]) == [published(batch)]
      expect receive("lively") == [patch(batch, ["util", "main"])]
    }

    expect receive("stuck") == long_patches()
  })
}

test "a preview that stays stuck loses its connection, and no notice is skipped before that" {
  with_broker(() => {
    get_stuck(["stuck"])
    wait(2m)

    reply = write_bytes("stuck", "", 1s)
    expect long_patches().join("\n").bytes.starts_with(reply.bytes())
    expect reply.is_closed()
  })
}

test "a preview may be stuck for 60 seconds and miss nothing, but no longer" {
  with_broker(() => {
    get_stuck(["back", "late"])
    wait(57s)
    expect receive("back") == long_patches()
    wait(6s)
    expect write_bytes("late", "", 1s).is_closed()
  })
}

test "a stuck client can't stay connected by sending" {
  with_broker(() => {
    get_stuck(["stuck"])
    wait(60s)
    ends = List.filled_by(6, _ => {
      wait(500ms)
      write_bytes_until("stuck", " ", 0s, _ => true).is_closed()
    })

    expect ends.has(true)
  })
}

type Ending = leaves | stays_stuck
type Tail = nothing | unfinished_line | bad_line
type Saves = List<Bool> where it.size <= 12  // whether each is large

// The sender is a preview too, with notices so long that the broker soon waits to write to it.
test "each save that arrives is published once, whatever becomes of its sender" (saves: Saves) {
  ending = each(Ending.all)
  tail = each(Tail.all)

  // When a client leaves, this network discards what the broker hasn't read, so then it all has to
  // fit in one read. test/sockets.stet sends more than that over a real socket.
  large = if ending is :leaves { 200 } else { 5000 }
  with_broker(() => {
    _ = subscribe("sender", long_page)
    _ = subscribe("preview", "main > odd even; odd*; even*")

    var text = "", expected = List<Text>()
    for at, is_large in saves {
      file: Text = if at % 2 == 0 { "even" } else { "odd" }
      changed: List<Text> = ["util", file, "x".repeat(if is_large { large } else { 1 })]
      text.add("{publication(changed)}\n")
      expected.push(patch(at + 1, [file]))
    }

    text.add(match tail {
      :nothing => ""
      :unfinished_line => publication(["main"])
      :bad_line => "hello\n{publication(["main"])}\n"
    })

    _ = write_bytes_until("sender", text, 0s, _ => true)  // This reads nothing.
    wait(1s)
    match ending {
      :leaves => close("sender")
      :stays_stuck => wait(2m)
    }

    expect receive("preview") == expected
    expect publish([]) == [published(saves.size + 1)]
  })
}
