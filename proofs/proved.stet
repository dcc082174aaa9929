// Laws about several calls. This file is only here for its proofs, and users can't import it.

import ../exact { max_divisions }
import ../turtle { Command, Divisions, Drawing, Gap, Polyline, State, Turtle, positions_agree }
import ./meaning { Walker, branch_is_undone, earlier_saves_stay, open_saves, pose_of }
import ./rulers { is_ruler, reading }
import ./trail {
  Ends, adds_only_crossings, are_lines_of, have_same_steps, is_picked_up_once, times_drawn,
}

// A turtle is called closed exactly when the moves that led it there add up to nothing.
pub fn closes(divisions: Divisions, commands: [Command<Text>]) -> Bool {
  spec start = Walker<Text>.new("black", "black")
  claim if succeeds {
    result == every ruler: List<Int> {
      if is_ruler(ruler, divisions) { start.after(ruler, commands).pose.place == 0 }
    }
  }

  var artist = Turtle<Text>.new(divisions, "black")
  artist.run(commands)
  artist.is_closed()
}

// The polylines share out just the moves that the commands make with the pen down, and one is
// called closed only if its share comes back to its start.
pub fn lines(divisions: Divisions, commands: [Command<Text>]) -> List<Polyline<Text>> {
  claim every ruler: List<Int>, chosen: Text {
    if succeeds and is_ruler(ruler, divisions) {
      are_lines_of(result, chosen, Walker<Text>.new("black", chosen).after(ruler, commands).trail)
    }
  }

  var artist = Turtle<Text>.new(divisions, "black")
  artist.run(commands)
  artist.drawing.polylines()
}

// A longest gap keeps every move that's kept without one, and adds only crossings that are no
// longer. Even with those, each pen has just the steps that it drew.
pub fn gaps(drawing: Drawing<Text>, longest_gap: Gap) -> (Drawing<Text>, Drawing<Text>) {
  claim every ruler: List<Int>, chosen: Text {
    if is_ruler(ruler, drawing.divisions()) {
      (plain, joined) = (result.0.trail(ruler, chosen), result.1.trail(ruler, chosen))
      have_same_steps(joined, drawing.trail(ruler, chosen))
        and if longest_gap == 0 {
          joined == plain
        } else {
          adds_only_crossings(joined, plain, longest_gap)
        }
    }
  }

  (drawing.without_retraces(), drawing.without_retraces(longest_gap))
}

// An arranged drawing has each move just as often as the commands make it with that pen down, and
// each pen is picked up once.
pub fn arranged(
  divisions: Divisions,
  commands: [Command<Text>],
  first: [Text],
  keep_direction: Bool,
) -> Drawing<Text> {
  claim every ruler: List<Int>, chosen: Text, ends: Ends {
    if succeeds and is_ruler(ruler, divisions) and ends.is_directed == keep_direction {
      made = Walker<Text>.new("black", chosen).after(ruler, commands).trail
      trail = result.trail(ruler, chosen)
      times_drawn(trail, ends) == times_drawn(made, ends) and is_picked_up_once(trail)
    }
  }

  var artist = Turtle<Text>.new(divisions, "black")
  artist.run(commands)
  artist.drawing.arranged(first, keep_direction)
}

// The claims about rulers would say nothing if there were none. This one is the x axis.
pub proof fn there_are_rulers() { claim is_ruler([1, 0, -1, 0], 4) }

// Restoring brings back exactly the state that was saved, whatever branches come in between.
pub fn branch(edit artist: Turtle<Text>, commands: [Command<Text>]) {
  claim if succeeds and open_saves(commands) == 0 { identical(artist.state, old artist.state) }

  spec before = artist
  artist.run([:save])
  artist.run(commands)
  artist.run([:restore])
  prove every ruler: List<Int> {
    if open_saves(commands) == 0 and is_ruler(ruler, artist.divisions()) {
      pose_of(ruler, artist.state) == pose_of(ruler, before.state)
    }
  } by {
    earlier_saves_stay(before.walker(ruler, "black").after(ruler, [:save]), ruler, commands)
  }

  proof positions_agree(artist, before)
  proof there_is_a_ruler(artist.divisions())
}

// The same holds when the save and the restore stand in one list, after other commands.
pub fn branch_in_a_list(
  artist: Turtle<Text>,
  before: [Command<Text>],
  commands: [Command<Text>],
) -> (State<Text>, State<Text>) {
  claim if succeeds and open_saves(commands) == 0 { result.0 == result.1 }

  var without = copy artist, with_branch = copy artist
  without.run(before)
  with_branch.run(before + [:save] + commands + [:restore])
  prove every ruler: List<Int> {
    if open_saves(commands) == 0 and is_ruler(ruler, artist.divisions()) {
      pose_of(ruler, without.state) == pose_of(ruler, with_branch.state)
    }
  } by {
    branch_is_undone(artist.walker(ruler, "black"), ruler, before, commands)
  }

  proof positions_agree(without, with_branch)
  proof there_is_a_ruler(artist.divisions())
  (without.state, with_branch.state)
}

// A turtle that repeats a motif as often as it's told is back where it was, and faces the same way.
pub fn repeat_as_told(edit artist: Turtle<Text>, motif: List<Command<Text>>) {
  claim if succeeds {
    artist.state.position == old artist.state.position
      and artist.state.heading == old artist.state.heading
  }

  spec before = artist
  times = artist.repetitions_to_close(motif) else return
  artist.run([:repeat(times, motif)])

  proof positions_agree(artist, before)
  proof there_is_a_ruler(artist.divisions())
}

// A heading and a pen are the same by any ruler, so even one that reads 0 everywhere will do.
proof fn there_is_a_ruler(divisions: Int) {
  require 1 <= divisions <= max_divisions
  claim any ruler: List<Int> { is_ruler(ruler, divisions) }

  spec blank = range_list(0, divisions).map(_ => 0)
  prove every direction: Int { reading(blank, direction) == 0 }
  prove is_ruler(blank, divisions)
}
