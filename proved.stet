// Laws about several calls. This file is only here for its proofs, and users can't import it.

import ./meaning { Pose, Walker, open_saves }
import ./rulers { is_ruler }
import ./turtle { Command, Divisions, Turtle }

// A turtle is called closed only if the moves that led it there add up to nothing.
pub fn closes(divisions: Divisions, commands: [Command<Text>]) -> Bool {
  spec start = Walker { pose: Pose { place: 0, heading: 0 }, saved: [] }
  claim every ruler: List<Int> {
    if succeeds and result and is_ruler(ruler, divisions) {
      start.after(ruler, commands).pose.place == 0
    }
  }

  var artist = Turtle<Text>.new(divisions, "black")
  artist.run(commands)
  artist.is_closed()
}

// The claims about rulers would say nothing if there were none. This one is the x axis.
pub proof fn there_are_rulers() { claim is_ruler([1, 0, -1, 0], 4) }

// Restoring brings back exactly the state that was saved, whatever branches come in between.
pub fn branch(edit artist: Turtle<Text>, commands: [Command<Text>]) {
  claim if succeeds and open_saves(commands) == 0 { identical(artist.state, old artist.state) }

  artist.run([:save])
  artist.run(commands)
  artist.run([:restore])
}
