// Finds the best masts to raise. Masts are known by their numbers here, and rises are in metres.
part optimum

// For each rise of one mast, the least rise of another that clears their link, if any does.
pub type Needs = List<Size?>

// What can be done with one mast. `links` has its needs by the number of the mast at the far end.
pub data Choices { max_rise: Size, links: Map<Size, Needs> }

// Whether the two masts have a link, and it's clear once the rises are built.
pub fn is_usable(masts: [Choices], rises: [Size], from: Size, to: Size) -> Bool {
  require from < rises.size, to < rises.size
  claim result == is_linked(
    masts,
    State { mast: from, rise: rises[from] },
    State { mast: to, rise: rises[to] },
  )

  masts[from].links.get(to) is some(needs)
    and needs[rises[from]] is some(least)
    and least <= rises[to]
}

// A relay's one rise serves both of its links, so the search visits each mast at each of its rises.
pub data State { mast: Size, rise: Size }

// A way from the start to some state. The fields are in the order that ranks plans.
data Attempt { total: Size, raised_count: Size, hops: Size, rises: List<Size> }

Attempt is Ordered

// Going to a state adds `cost` to the total rise, or less if its mast was raised on the way here.
data Move { to: State, cost: Size, hops: Size }

// From any state, the search can add a metre to that mast, or cross one of its links.
fn moves_from(masts: [Choices], state: State) -> List<Move> {
  proved require are_sound(masts), is_allowed(masts, state)
  claim every move in result { is_allowed(masts, move.to) and is_priced(move, state) }
  claim if state.rise < masts[state.mast].max_rise {
    result.has(Move { to: State { ..state, rise: state.rise + 1 }, cost: 1, hops: 0 })
  }

  claim every mast in 0..masts.size {
    if need_of(masts, state, mast) is some(rise) {
      result.has(Move { to: State { mast, rise }, cost: rise, hops: 1 })
    }
  }

  var moves = List<Move>()
  if state.rise < masts[state.mast].max_rise {
    moves.push(Move { to: State { ..state, rise: state.rise + 1 }, cost: 1, hops: 0 })
  }

  for mast, needs in masts[state.mast].links {
    rise = needs[state.rise] else continue
    moves.push(Move { to: State { mast, rise }, cost: rise, hops: 1 })
  }

  moves
}

fn Attempt.after(self, move: Move) -> Attempt {
  var next = Attempt { ..self, hops: @hops + move.hops }
  earlier = @rises[move.to.mast]
  if move.to.rise > earlier {
    next.rises[move.to.mast] = move.to.rise
    next.total += move.to.rise - earlier
    if earlier == 0 { next.raised_count += 1 }
  }

  next
}

// A state's place in the queue. Every move that helps adds a metre or a hop, so the states that tie
// on this can be taken in any order.
data Turn { rank: (Size, Size, Size), state: State }

fn is_sooner(one: Turn, other: Turn) -> Bool { one.rank < other.rank }

// `totals` has the least total so far for each state, and `waiting` has the best attempt at each
// one whose moves are still to be tried.
data Frontier {
  totals: Map<State, Size> = Map(),
  waiting: Map<State, Attempt> = Map(),
  queue: Heap<Turn> = Heap(),
}

fn Frontier.add(edit self, state: State, take attempt: Attempt) {
  @queue.push(Turn { rank: (attempt.total, attempt.raised_count, attempt.hops), state }, is_sooner)
  @totals[state] = attempt.total
  @waiting[state] = attempt
}

// Makes the move, if it gives a better way to its state.
fn Frontier.try_move(edit self, attempt: Attempt, move: Move) {
  proved require move.to.mast < attempt.rises.size
  proved require move.to.rise <= attempt.rises[move.to.mast] + move.cost
  claim @follows(old self) and is_reached(@totals, move.to, attempt.total + move.cost)
  claim every masts: [Choices] {
    if (old self).is_sound(masts) and is_allowed(masts, move.to) and adds_up(masts, attempt) {
      @is_sound(masts)
    }
  }

  if @totals.get(move.to) is some(least) and least <= attempt.total + move.cost {
    if least < attempt.total + move.cost { return }
    rival = @waiting.get(move.to) else return
    if rival <= attempt.after(move) { return }
  }

  @add(move.to, attempt.after(move))
}

fn Frontier.settle(edit self, masts: [Choices], state: State, attempt: Attempt) {
  proved require are_sound(masts), @is_sound(masts), is_attempt_at(masts, attempt, state)
  claim @follows(old self) and @is_sound(masts)
  claim is_settled(masts, @totals, state, attempt.total)

  moves = moves_from(masts, state)
  for done, move in moves {
    invariant every made in moves[..done] {
      is_reached(@totals, made.to, attempt.total + made.cost)
    }

    @try_move(attempt, move)
  }
}

fn Frontier.take_next(edit self) -> (State, Attempt) {
  claim identical(@totals, old @totals) and (old @waiting).get(result.0) == result.1
  claim every state: State {
    @waiting.get(state) == if state == result.0 { none } else { (old @waiting).get(state) }
  }

  loop {
    // A state that was improved has several turns, and is taken at the first.
    turn = @queue.pop(is_sooner) else panic("every waiting state has a turn")
    attempt = @waiting.swap_remove(turn.state) else continue
    return (turn.state, attempt)
  }
}

// Returns every mast's rise in the best plan from `start` to each mast, or none for a mast that no
// plan reaches. This is Dijkstra's algorithm.
pub fn best_rises(masts: [Choices], start: Size) -> List<List<Size>?> {
  require start < masts.size
  proved require are_sound(masts)
  claim result.size == masts.size
  claim every found in result {
    if found is some(rises) { are_allowed(masts, rises) }
  }

  claim every end, found in result { is_unbeaten(masts, found, start, end) }

  var best = List<Attempt?>.filled(masts.size, none), frontier = Frontier {}
  as_built = Attempt { total: 0, raised_count: 0, hops: 0, rises: List.filled(masts.size, 0) }
  frontier.add(State { mast: start, rise: 0 }, as_built)
  while not frontier.waiting.is_empty() {
    invariant best.size == masts.size and frontier.is_sound(masts)
    invariant is_reached(frontier.totals, State { mast: start, rise: 0 }, 0)
    invariant every known in best {
      if known is some(found) { adds_up(masts, found) }
    }

    invariant every done: State {
      if frontier.totals.get(done) is some(total) and not frontier.waiting.has(done) {
        is_settled(masts, frontier.totals, done, total)
          and best[done.mast] is some(found)
          and found.total <= total
      }
    }

    (state, attempt) = frontier.take_next()
    frontier.settle(masts, state, attempt)
    if best[state.mast] is some(rival) and rival <= attempt { continue }
    best[state.mast] = attempt
  }

  prove every way: [State] {
    every end in 0..masts.size {
      if is_way(masts, way, start, end) {
        best[end] is some(found) and found.total <= way.sum(state => state.rise)
      }
    }
  } by {
    none_is_cheaper(masts, frontier.totals, way, start, end, way.size - 1)
  }

  best.map(attempt => attempt?.rises)
}
