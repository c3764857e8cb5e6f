// Why `disorientation` describes the boundary that it was given. Each of its steps is a series of
// moves, and so is the way back.
part of symmetry

proof fn shows_same_boundary(one: Quadruple, other: Quadruple, route: Route) {
  require route.leads(one, other)
  claim is_same_boundary(one, other)
}

proof fn is_own_boundary(q: Quadruple) {
  claim is_same_boundary(q, q)

  shows_same_boundary(q, q, Route { moves: [], scale: 1, other_scale: 1 })
}

proof fn move_scales(q: Quadruple, move: Move, n: Int) {
  claim after_move(q.times(n), move) == after_move(q, move).times(n) by { cases move }
}

proof fn moving_keeps_boundary(start: Quadruple, q: Quadruple, move: Move) {
  require is_same_boundary(start, q)
  claim is_same_boundary(start, after_move(q, move))

  prove every route: Route {
    if route.leads(start, q) { is_same_boundary(start, after_move(q, move)) }
  } by {
    move_scales(after_moves(start, route.moves), move, route.scale)
    move_scales(q, move, route.other_scale)
    prove after_moves(start, route.moves + [move])
      == after_move(after_moves(start, route.moves), move)
    shows_same_boundary(start, after_move(q, move), Route { ..route, moves: route.moves + [move] })
  }
}

proof fn scaling_keeps_boundary(start: Quadruple, p: Quadruple, m: Int, q: Quadruple, n: Int) {
  require is_same_boundary(start, p), m != 0, n != 0, p.times(m) == q.times(n)
  claim is_same_boundary(start, q)

  prove every route: Route {
    if route.leads(start, p) { is_same_boundary(start, q) }
  } by {
    scaled = Route { ..route, scale: route.scale * m, other_scale: route.other_scale * n }
    shows_same_boundary(start, q, scaled)
  }
}

// Four of any move bring a rotation back to where it began.
proof fn undoing_keeps_boundary(start: Quadruple, q: Quadruple, moves: [Move]) {
  require is_same_boundary(start, after_moves(q, moves))
  claim is_same_boundary(start, q)

  if moves.last() is some(last) {
    before = after_moves(q, moves[..moves.size - 1])
    once = after_move(before, last)
    twice = after_move(once, last)
    thrice = after_move(twice, last)
    moving_keeps_boundary(start, once, last)
    moving_keeps_boundary(start, twice, last)
    moving_keeps_boundary(start, thrice, last)
    scale = if last is :swap_crystals { 1 } else { -4 }
    scaling_keeps_boundary(start, after_move(thrice, last), 1, before, scale)
    undoing_keeps_boundary(start, q, moves[..moves.size - 1])
  }
}

pub proof fn meeting_shows_same_boundary(one: Quadruple, other: Quadruple, meeting: Quadruple) {
  require is_same_boundary(one, meeting), is_same_boundary(other, meeting)
  claim is_same_boundary(one, other)

  prove every route: Route {
    if route.leads(other, meeting) { is_same_boundary(one, other) }
  } by {
    end = after_moves(other, route.moves)
    scaling_keeps_boundary(one, meeting, route.other_scale, end, route.scale)
    undoing_keeps_boundary(one, other, route.moves)
  }
}

spec fn with_w_negated(q: Quadruple) -> Quadruple { Quadruple { ..q, w: -q.w } }

// Exchanges w with the part along the axis.
spec fn exchanged(q: Quadruple, axis: Axis) -> Quadruple {
  match axis {
    :x => Quadruple { ..q, w: q.x, x: q.w }
    :y => Quadruple { ..q, w: q.y, y: q.w }
    :z => Quadruple { ..q, w: q.z, z: q.w }
  }
}

proof fn negating_w_keeps_boundary(start: Quadruple, q: Quadruple) {
  require is_same_boundary(start, q)
  claim is_same_boundary(start, with_w_negated(q))

  moving_keeps_boundary(start, q, :swap_crystals)
  scaling_keeps_boundary(start, q.conjugate(), -1, with_w_negated(q), 1)
}

// Turning both crystals about the axis makes the exchange, but for a sign.
proof fn exchanging_keeps_boundary(start: Quadruple, q: Quadruple, axis: Axis) {
  require is_same_boundary(start, q)
  claim is_same_boundary(start, exchanged(q, axis))

  // Two turns, a change of sign, and then the doubled length is taken off.
  once = after_move(q, :turn_a(axis))
  moving_keeps_boundary(start, q, :turn_a(axis))
  moving_keeps_boundary(start, once, :turn_b(axis))
  twice = after_move(once, :turn_b(axis))
  negating_w_keeps_boundary(start, twice)
  scaling_keeps_boundary(start, with_w_negated(twice), 1, exchanged(q, axis), 2)
}

spec fn negated(q: Quadruple, axis: Axis) -> Quadruple {
  exchanged(with_w_negated(exchanged(q, axis)), axis)
}

proof fn negating_keeps_boundary(start: Quadruple, q: Quadruple, axis: Axis) {
  require is_same_boundary(start, q)
  claim is_same_boundary(start, negated(q, axis))

  // Bring the part to w, negate it there, and put it back.
  exchanging_keeps_boundary(start, q, axis)
  negating_w_keeps_boundary(start, exchanged(q, axis))
  exchanging_keeps_boundary(start, with_w_negated(exchanged(q, axis)), axis)
}

// Swaps the parts along two axes.
spec fn swapped(q: Quadruple, one: Axis, other: Axis) -> Quadruple {
  exchanged(exchanged(exchanged(q, one), other), one)
}

proof fn swapping_keeps_boundary(start: Quadruple, q: Quadruple, one: Axis, other: Axis) {
  require is_same_boundary(start, q)
  claim is_same_boundary(start, swapped(q, one, other))

  // Three exchanges with w make the swap.
  exchanging_keeps_boundary(start, q, one)
  exchanging_keeps_boundary(start, exchanged(q, one), other)
  exchanging_keeps_boundary(start, exchanged(exchanged(q, one), other), one)
}

// This is a bubble sort, which first makes each part positive.
proof fn ordering_keeps_boundary(start: Quadruple, q: Quadruple) {
  require is_same_boundary(start, q)
  claim is_same_boundary(start, in_order(q))
  decreases max(-q.w, 0)
    + max(-q.x, 0)
    + max(-q.y, 0)
    + max(-q.z, 0)
    + absolute(q.x)
    + 2 * absolute(q.y)
    + 3 * absolute(q.z)

  if q.w < 0 {
    negating_w_keeps_boundary(start, q)
    ordering_keeps_boundary(start, with_w_negated(q))
  } else if q.x < 0 or q.y < 0 or q.z < 0 {
    axis = if q.x < 0 { Axis.x } else if q.y < 0 { Axis.y } else { Axis.z }
    negating_keeps_boundary(start, q, axis)
    ordering_keeps_boundary(start, negated(q, axis))
  } else if q.w < q.x {
    exchanging_keeps_boundary(start, q, :x)
    ordering_keeps_boundary(start, exchanged(q, :x))
  } else if q.x < q.y or q.y < q.z {
    axis = if q.x < q.y { Axis.x } else { Axis.z }
    swapping_keeps_boundary(start, q, :y, axis)
    ordering_keeps_boundary(start, swapped(q, :y, axis))
  }
}

proof fn flipping_keeps_boundary(start: Quadruple, q: Quadruple) {
  require is_same_boundary(start, q)
  claim is_same_boundary(start, flipped(q))

  // A flip is a quarter turn about x, after two changes of sign.
  negating_keeps_boundary(start, q, :x)
  negating_keeps_boundary(start, negated(q, :x), :z)
  moving_keeps_boundary(start, negated(negated(q, :x), :z), :turn_a(:x))
}

proof fn folding_keeps_boundary(q: Quadruple) {
  claim is_same_boundary(q, folded(q))

  sorted = in_order(q)
  is_own_boundary(q)
  ordering_keeps_boundary(q, q)
  scaling_keeps_boundary(q, sorted, 2, sorted.times(2), 1)

  // A third of a turn is two flips, with a swap between them.
  flipping_keeps_boundary(q, sorted)
  swapping_keeps_boundary(q, flipped(sorted), :x, :y)
  flipping_keeps_boundary(q, swapped(flipped(sorted), :x, :y))
  ordering_keeps_boundary(q, third_turned(sorted))
}

proof fn class_keeps_boundary(q: Quadruple, class: Quadruple) {
  require class.scales_to(smallest(q))
  claim is_same_boundary(q, class)

  folding_keeps_boundary(q)
  flipping_keeps_boundary(q, folded(q))
  prove every scale: Scale {
    if scale.factor > 0 and class.times(scale.factor) == smallest(q) { is_same_boundary(q, class) }
  } by {
    scaling_keeps_boundary(q, smallest(q), 1, class, scale.factor)
  }
}
