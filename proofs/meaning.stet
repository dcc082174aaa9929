// What a list of commands means, for the proofs. Nothing here is built.

import ../turtle { Command, State }
import ./rulers { measure, reading }
import ./trail { Segment, is_same_pen }

// A turtle as one ruler sees it. Its place is just the total of the moves that led there.
pub spec data Pose<Pen: Owned> { place: Int, heading: Int, pen: Pen, is_pen_down: Bool }

pub spec data Walker<Pen: Owned + Equal> {
  pose: Pose<Pen>,
  saved: List<Pose<Pen>>,
  chosen: Pen,  // The pen that the trail marks.
  trail: List<Segment>,
  has_failed: Bool = false,  // Whether it has tried to restore with nothing saved.
}

pub spec fn pose_of<Pen: Owned>(ruler: [Int], state: State<Pen>) -> Pose<Pen> {
  place = measure(ruler, state.position.terms)
  Pose { place, heading: state.heading, pen: state.pen, is_pen_down: state.is_pen_down }
}

pub spec fn Walker.new(pen: Pen, chosen: Pen) -> Walker<Pen> {
  Walker {
    pose: Pose { place: 0, heading: 0, pen, is_pen_down: true },
    saved: [],
    chosen,
    trail: [],
  }
}

pub spec fn Walker.moved(self, ruler: [Int], steps: Int) -> Walker<Pen> {
  stride = reading(ruler, @pose.heading)
  drawn = Segment { has_pen: is_same_pen(@pose.pen, @chosen), from: @pose.place, stride, steps }
  trail = if @pose.is_pen_down and steps != 0 { @trail + [drawn] } else { @trail }
  Walker { ..self, pose: Pose { ..@pose, place: @pose.place + steps * stride }, trail }
}

pub spec fn Walker.turned(self, ruler: [Int], turn: Int) -> Walker<Pen> {
  heading = (@pose.heading + turn).floor_mod(max(ruler.size, 1))
  Walker { ..self, pose: Pose { ..@pose, heading } }
}

pub spec fn Walker.after(self, ruler: [Int], commands: [Command<Pen>]) -> Walker<Pen> {
  last = commands.last() else return self
  @after(ruler, commands[..commands.size - 1]).obeying(ruler, last)
}

pub spec fn Walker.obeying(self, ruler: [Int], command: Command<Pen>) -> Walker<Pen> {
  match command {
    :forward(steps) => @moved(ruler, steps)
    :back(steps) => @moved(ruler, -steps)
    :left(turn) => @turned(ruler, turn)
    :right(turn) => @turned(ruler, -turn)
    :pen_up => Walker { ..self, pose: Pose { ..@pose, is_pen_down: false } }
    :pen_down => Walker { ..self, pose: Pose { ..@pose, is_pen_down: true } }
    :pen(pen) => Walker { ..self, pose: Pose { ..@pose, pen } }
    :save => Walker { ..self, saved: @saved + [@pose] }
    :restore => {
      pose = @saved.last() else return Walker { ..self, has_failed: true }
      Walker { ..self, pose, saved: @saved[..@saved.size - 1] }
    }
    :repeat(times, body) => @repeating(ruler, body, times)
  }
}

pub spec fn Walker.repeating(self, ruler: [Int], body: [Command<Pen>], times: Int) -> Walker<Pen> {
  if times <= 0 { self } else { @repeating(ruler, body, times - 1).after(ruler, body) }
}

// How many saves the commands leave unrestored. It's none if they'd restore a state that they
// didn't save, or if the body of a repeat isn't balanced.
pub spec fn open_saves<Pen: Owned>(commands: [Command<Pen>]) -> Int? {
  claim if result is some(open) { open >= 0 }

  last = commands.last() else return 0
  open = try open_saves(commands[..commands.size - 1])
  match last {
    :save => open + 1
    :restore => if open > 0 { open - 1 } else { none }
    :repeat(_, body) => if open_saves(body) == 0 { open } else { none }
    else => open
  }
}

// A branch changes only the trail, wherever it stands. This holds for any walker, so it also holds
// in each pass of a repeat, however deep.
pub proof fn branch_is_undone<Pen: Owned + Equal>(
  walker: Walker<Pen>,
  ruler: [Int],
  before: [Command<Pen>],
  branch: [Command<Pen>],
) {
  require open_saves(branch) == 0

  spec was = walker.after(ruler, before)
  spec now = walker.after(ruler, before + [:save] + branch + [:restore])
  claim identical(now.pose, was.pose) and identical(now.saved, was.saved)

  one_after_another(walker, ruler, before + [:save], branch)
  earlier_saves_stay(walker.after(ruler, before + [:save]), ruler, branch)
}

proof fn one_after_another<Pen: Owned + Equal>(
  walker: Walker<Pen>,
  ruler: [Int],
  first: [Command<Pen>],
  second: [Command<Pen>],
) {
  claim identical(
    walker.after(ruler, first + second),
    walker.after(ruler, first).after(ruler, second),
  )

  if second.size > 0 {
    one_after_another(walker, ruler, first, second[..second.size - 1])
  }
}

// Commands that restore only what they saved leave the saves below theirs as they were.
pub proof fn earlier_saves_stay<Pen: Owned + Equal>(
  walker: Walker<Pen>,
  ruler: [Int],
  commands: [Command<Pen>],
) {
  spec saved = walker.after(ruler, commands).saved
  claim if open_saves(commands) is some(open) {
    saved.size == walker.saved.size + open and identical(saved[..walker.saved.size], walker.saved)
  }

  if commands.last() is some(last) {
    earlier = commands[..commands.size - 1]
    earlier_saves_stay(walker, ruler, earlier)
    if last is :repeat(times, body) {
      saves_stay_in_repeat(walker.after(ruler, earlier), ruler, body, times)
    }
  }
}

proof fn saves_stay_in_repeat<Pen: Owned + Equal>(
  walker: Walker<Pen>,
  ruler: [Int],
  body: [Command<Pen>],
  times: Int,
) {
  claim if open_saves(body) == 0 {
    identical(walker.repeating(ruler, body, times).saved, walker.saved)
  }

  if times > 0 {
    saves_stay_in_repeat(walker, ruler, body, times - 1)
    earlier_saves_stay(walker.repeating(ruler, body, times - 1), ruler, body)
  }
}

// A walker that has failed stays so, whatever comes after.
pub proof fn fails_if_a_part_does<Pen: Owned + Equal>(
  walker: Walker<Pen>,
  ruler: [Int],
  commands: [Command<Pen>],
  size: Int,
) {
  require 0 <= size <= commands.size
  claim if walker.after(ruler, commands[..size]).has_failed {
    walker.after(ruler, commands).has_failed
  }

  if size < commands.size {
    earlier = commands[..commands.size - 1]
    fails_if_a_part_does(walker, ruler, earlier, size)
    if commands[commands.size - 1] is :repeat(times, body) {
      fails_if_a_pass_does(walker.after(ruler, earlier), ruler, body, 0, times)
    }
  }
}

pub proof fn fails_if_a_pass_does<Pen: Owned + Equal>(
  walker: Walker<Pen>,
  ruler: [Int],
  body: [Command<Pen>],
  done: Int,
  times: Int,
) {
  require 0 <= done <= times
  claim if walker.repeating(ruler, body, done).has_failed {
    walker.repeating(ruler, body, times).has_failed
  }

  if done < times {
    fails_if_a_pass_does(walker, ruler, body, done, times - 1)
    fails_if_a_part_does(walker.repeating(ruler, body, times - 1), ruler, body, 0)
  }
}
