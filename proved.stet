// Laws about several calls. This file is only here for its proofs, and users can't import it.

import ./meaning { Walker, branch_is_undone, open_saves, pose_of }
import ./rulers { is_ruler }
import ./trail { are_lines_of }
import ./turtle { Command, Divisions, Polyline, State, Turtle }

// A turtle is called closed exactly when the moves that led it there add up to nothing.
pub fn closes(divisions: Divisions, commands: [Command<Text>]) -> Bool {
  spec start = Walker<Text>.new("black", "black")
  claim if succeeds {
    result == every ruler: List<Int> {
      if is_ruler(ruler, divisions) { start.after(ruler, commands).pose.place == 0 }
    }
  }

  var artist = Turtle<Text>.new(divisions, "black")
  artist.run(commands)
  artist.is_closed()
}

// The polylines share out just the moves that the commands make with the pen down, and one is
// called closed only if its share comes back to its start.
pub fn lines(divisions: Divisions, commands: [Command<Text>]) -> List<Polyline<Text>> {
  claim every ruler: List<Int>, chosen: Text {
    if succeeds and is_ruler(ruler, divisions) {
      are_lines_of(result, chosen, Walker<Text>.new("black", chosen).after(ruler, commands).trail)
    }
  }

  var artist = Turtle<Text>.new(divisions, "black")
  artist.run(commands)
  artist.drawing.polylines()
}

// The claims about rulers would say nothing if there were none. This one is the x axis.
pub proof fn there_are_rulers() { claim is_ruler([1, 0, -1, 0], 4) }

// Restoring brings back exactly the state that was saved, whatever branches come in between.
pub fn branch(edit artist: Turtle<Text>, commands: [Command<Text>]) {
  claim if succeeds and open_saves(commands) == 0 { identical(artist.state, old artist.state) }

  artist.run([:save])
  artist.run(commands)
  artist.run([:restore])
}

// The same holds when the save and the restore stand in one list, after other commands.
pub fn branch_in_a_list(
  artist: Turtle<Text>,
  before: [Command<Text>],
  commands: [Command<Text>],
) -> (State<Text>, State<Text>) {
  claim every ruler: List<Int> {
    if succeeds and open_saves(commands) == 0 and is_ruler(ruler, artist.divisions()) {
      pose_of(ruler, result.0) == pose_of(ruler, result.1)
    }
  } by {
    if open_saves(commands) == 0 {
      branch_is_undone(artist.walker(ruler, artist.state.pen), ruler, before, commands)
    }
  }

  var without = copy artist, with_branch = copy artist
  without.run(before)
  with_branch.run(before + [:save] + commands + [:restore])
  (without.state, with_branch.state)
}

// A turtle that repeats a motif as often as it's told is back where it was, and faces the same way.
pub fn repeat_as_told(edit artist: Turtle<Text>, motif: List<Command<Text>>) {
  claim every ruler: List<Int> {
    if succeeds and is_ruler(ruler, artist.divisions()) {
      (now, was) = (pose_of(ruler, artist.state), pose_of(ruler, old artist.state))
      now.place == was.place and now.heading == was.heading
    }
  } by {
    prove artist.walker(ruler, "black").pose == pose_of(ruler, artist.state)
  }

  times = artist.repetitions_to_close(motif) else return
  artist.run([:repeat(times, motif)])
}
