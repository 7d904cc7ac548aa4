// How far one preview has got through the history.

// A preview first subscribed after the batch `joined`, and has been told all that concerns it up to
// the batch `heard`.
pub data Place { joined: Int, heard: Int }

// A preview that subscribes again keeps its place, or goes back to `since`. Returns none if `since`
// can't have come from this connection, as it may then be a number from before a restart.
pub fn place_after_subscribing(place: Place?, since: Int?, latest: Int) -> Place? {
  // Subscribing again never skips a batch.
  claim if place is some(before) and result is some(after) { after.heard <= before.heard }
  claim if since is some(number) and result is some(after) { after.heard == number }
  claim if since is none { result is not none }

  // A preview joins at the latest batch, and only once.
  claim if result is some(after) {
    match place {
      none => after.joined == latest and after.heard == latest
      some(before) => after.joined == before.joined
        and if since is none { after.heard == before.heard }
    }
  }

  claim if since is some(number) {
    (result is not none) == (place is some(before) and before.joined <= number <= before.heard)
  }

  wanted = since else return place else Place { joined: latest, heard: latest }
  current = try place
  if current.joined <= wanted <= current.heard { Place { ..current, heard: wanted } } else { none }
}
