// Why the search finds the least total rise.
part of search

// Whether every link leads to a mast, and asks no more of it than it can give.
pub spec fn are_sound(masts: [Choices]) -> Bool {
  every near in masts {
    every far, needs in near.links {
      far < masts.size and every need in needs {
        if need is some(rise) { rise <= masts[far].max_rise }
      }
    }
  }
}

pub spec fn are_allowed(masts: [Choices], rises: [Size]) -> Bool {
  rises.size == masts.size and every mast, rise in rises { rise <= masts[mast].max_rise }
}

pub spec fn is_allowed(masts: [Choices], state: State) -> Bool {
  state.mast < masts.size and state.rise <= masts[state.mast].max_rise
}

pub spec fn need_of(masts: [Choices], near: State, far: Size) -> Size? {
  try (try (try masts.get(near.mast)).links.get(far)).get(near.rise)
}

pub spec fn is_linked(masts: [Choices], near: State, far: State) -> Bool {
  need_of(masts, near, far.mast) is some(least) and least <= far.rise
}

// Whether the states lead from `start` to `end` by clear links, within the limits.
pub spec fn is_way(masts: [Choices], way: [State], start: Size, end: Int) -> Bool {
  way.size > 0
    and way[0].mast == start
    and way[way.size - 1].mast == end
    and (every state in way { is_allowed(masts, state) })
    and every i in 1..way.size { is_linked(masts, way[i - 1], way[i]) }
}

// Whether rises were found if there's any way, and no way has a smaller total.
pub spec fn is_unbeaten(masts: [Choices], found: List<Size>?, start: Size, end: Int) -> Bool {
  every way: [State] {
    if is_way(masts, way, start, end) {
      found is some(rises) and rises.sum() <= way.sum(state => state.rise)
    }
  }
}

// Whether the move's cost covers all that it could add to the total.
spec fn is_priced(move: Move, from: State) -> Bool {
  move.to.rise <= move.cost + if move.to.mast == from.mast { from.rise } else { 0 }
}

spec fn adds_up(masts: [Choices], attempt: Attempt) -> Bool {
  are_allowed(masts, attempt.rises) and attempt.total == attempt.rises.sum()
}

spec fn is_attempt_at(masts: [Choices], attempt: Attempt, state: State) -> Bool {
  adds_up(masts, attempt) and state.mast < masts.size and state.rise <= attempt.rises[state.mast]
}

spec fn is_reached(totals: Map<State, Size>, state: State, most: Int) -> Bool {
  totals.get(state) is some(total) and total <= most
}

// Whether no move from a state that was reached for `total` would lower another state's total.
spec fn is_settled(masts: [Choices], totals: Map<State, Size>, state: State, total: Int) -> Bool {
  state.mast < masts.size
    and (if state.rise < masts[state.mast].max_rise {
      is_reached(totals, State { ..state, rise: state.rise + 1 }, total + 1)
    })
    and every mast in 0..masts.size {
      if need_of(masts, state, mast) is some(rise) {
        is_reached(totals, State { mast, rise }, total + rise)
      }
    }
}

spec fn Frontier.is_sound(self, masts: [Choices]) -> Bool {
  every state: State {
    if @waiting.get(state) is some(attempt) {
      is_attempt_at(masts, attempt, state) and @totals.get(state) == attempt.total
    }
  }
}

// Whether totals have only fallen, and each state that changed or was waiting is waiting now.
spec fn Frontier.follows(self, earlier: Frontier) -> Bool {
  every state: State {
    (if earlier.totals.get(state) is some(total) { is_reached(@totals, state, total) })
      and (@waiting.has(state)
        or (not earlier.waiting.has(state) and @totals.get(state) == earlier.totals.get(state)))
  }
}

spec fn are_settled(masts: [Choices], totals: Map<State, Size>) -> Bool {
  every state: State {
    if totals.get(state) is some(total) { is_settled(masts, totals, state, total) }
  }
}

// Once every state is settled, each one along any way is reached for no more than that way pays.
proof fn none_is_cheaper(
  masts: [Choices],
  totals: Map<State, Size>,
  way: [State],
  start: Size,
  end: Int,
  step: Int,
) {
  require are_settled(masts, totals), is_reached(totals, State { mast: start, rise: 0 }, 0)
  require is_way(masts, way, start, end), 0 <= step < way.size
  claim is_reached(totals, way[step], way[..step + 1].sum(state => state.rise))

  paid = way[..step].sum(state => state.rise)
  if step == 0 {
    climbs(masts, totals, way[step], 0, paid)
  } else {
    none_is_cheaper(masts, totals, way, start, end, step - 1)
    climbs(masts, totals, way[step], need_of(masts, way[step - 1], way[step].mast) else 0, paid)
  }
}

// Each further metre on a mast costs one more at most.
proof fn climbs(masts: [Choices], totals: Map<State, Size>, goal: State, rise: Size, paid: Int) {
  require are_settled(masts, totals), is_allowed(masts, goal), rise <= goal.rise
  require is_reached(totals, State { ..goal, rise }, paid + rise)
  claim is_reached(totals, goal, paid + goal.rise)
  decreases goal.rise - rise

  if rise < goal.rise { climbs(masts, totals, goal, rise + 1, paid) }
}
