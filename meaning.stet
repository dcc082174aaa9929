// What a list of commands means, for the proofs. Nothing here is built.

import ./rulers { measure, reading }
import ./turtle { Command, State }

// A turtle as one ruler sees it. Its place is just the total of the moves that led there.
pub spec data Pose { place: Int, heading: Int }
pub spec data Walker { pose: Pose, saved: List<Pose> }

pub spec fn pose_of<Pen: Owned>(ruler: [Int], state: State<Pen>) -> Pose {
  Pose { place: measure(ruler, state.position.terms), heading: state.heading }
}

pub spec fn walker_of<Pen: Owned>(ruler: [Int], state: State<Pen>, saved: [State<Pen>]) -> Walker {
  Walker { pose: pose_of(ruler, state), saved: saved.map(each => pose_of(ruler, each)) }
}

pub spec fn Walker.moved(self, ruler: [Int], steps: Int) -> Walker {
  place = @pose.place + steps * reading(ruler, @pose.heading)
  Walker { ..self, pose: Pose { ..@pose, place } }
}

pub spec fn Walker.turned(self, ruler: [Int], turn: Int) -> Walker {
  heading = (@pose.heading + turn).floor_mod(max(ruler.size, 1))
  Walker { ..self, pose: Pose { ..@pose, heading } }
}

pub spec fn Walker.after<Pen: Owned>(self, ruler: [Int], commands: [Command<Pen>]) -> Walker {
  last = commands.last() else return self
  @after(ruler, commands[..commands.size - 1]).obeying(ruler, last)
}

pub spec fn Walker.obeying<Pen: Owned>(self, ruler: [Int], command: Command<Pen>) -> Walker {
  match command {
    :forward(steps) => @moved(ruler, steps)
    :back(steps) => @moved(ruler, -steps)
    :left(turn) => @turned(ruler, turn)
    :right(turn) => @turned(ruler, -turn)
    :pen_up | :pen_down | :pen(_) => self
    :save => Walker { ..self, saved: @saved + [@pose] }
    :restore => {
      pose = @saved.last() else return self
      Walker { pose, saved: @saved[..@saved.size - 1] }
    }
    :repeat(times, body) => @repeating(ruler, body, times)
  }
}

pub spec fn Walker.repeating<Pen: Owned>(
  self,
  ruler: [Int],
  body: [Command<Pen>],
  times: Int,
) -> Walker {
  if times <= 0 { self } else { @repeating(ruler, body, times - 1).after(ruler, body) }
}

// How many saves the commands leave unrestored. It's none if they'd restore a state that they
// didn't save, or if the body of a repeat isn't balanced.
pub spec fn open_saves<Pen: Owned>(commands: [Command<Pen>]) -> Int? {
  claim if result is some(open) { open >= 0 }

  last = commands.last() else return 0
  open = try open_saves(commands[..commands.size - 1])
  match last {
    :save => open + 1
    :restore => if open > 0 { open - 1 } else { none }
    :repeat(_, body) => if open_saves(body) == 0 { open } else { none }
    else => open
  }
}

// Whether a stack has this many more states on it, and the ones below them are untouched.
pub spec fn grew_by<Pen: Owned>(before: [State<Pen>], after: [State<Pen>], count: Int) -> Bool {
  count >= 0 and after.size == before.size + count and identical(after[..before.size], before)
}
