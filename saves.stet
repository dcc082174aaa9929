// The states that a turtle has saved and not yet restored.
//
// A position can have a term for each direction that the turtle has moved in. So only the last few
// saves keep their own, and each earlier one is *packed*: it keeps the way back to it from the next
// save, which has terms only for the moves between the two.
//
// This is a part of turtle.stet for the same reason that drawing.stet is.

part of turtle

// Packing is slower than copying, and nearly all of a tree's saves are restored before this many
// more are on top of them.
const most_unpacked = 8

type Saves<Pen: Owned> {
  stored: List<State<Pen>>,
  packed: Size,                      // How many of them are packed. The last never is.
  all: ProofOnly<List<State<Pen>>>,  // The states as they were saved.
  circle: ProofOnly<Circle>,
}
  claim @stored.size == @all.size and @packed < max(@stored.size, 1)
  claim every at in 0..@all.size {
    @all[at].is_on(@circle)
      and @stored[at].is_on(@circle)
      and identical(@stored[at], State { ..@all[at], position: @stored[at].position })
  }

  claim every ruler: List<Int> {
    every at in 0..@all.size {
      from = if at < @packed { measure(ruler, @all[at + 1].position.terms) } else { 0 }
      from + measure(ruler, @stored[at].position.terms) == measure(ruler, @all[at].position.terms)
    }
  }

fn Saves.new(circle: Circle) -> Saves<Pen> {
  Saves { stored: [], packed: 0, all: proof_only([]), circle: proof_only(circle) }
}

fn Saves.push<Pen: Owned + Copy>(edit self, state: State<Pen>) {
  proved require state.is_on(@circle)
  claim @circle == old @circle and identical(@all, old @all + [state])

  if @stored.size - @packed == most_unpacked {
    @stored[@packed].position = @stored[@packed].position.minus(@stored[@packed + 1].position)
    @packed += 1
  }

  @stored.push(state)
  @all = proof_only(@all + [state])
}

fn Saves.pop(edit self) -> State<Pen>? {
  claim @circle == old @circle
  claim if result is some(state) {
    state.is_on(@circle) and identical(@all + [state], old @all)
  } else {
    @all.is_empty() and identical(self, old self)
  }

  state = try @stored.pop()
  proof equal_if_same_place(@circle, state.position.terms, @all[@all.size - 1].position.terms)
  @all = proof_only(@all[..@all.size - 1])
  if @packed > 0 and @packed == @stored.size {
    @packed -= 1
    @stored[@packed].position = state.position.plus(@stored[@packed].position, 1)
  }

  state
}
