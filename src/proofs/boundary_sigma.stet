// Why every description of a boundary has the same Σ. A move changes the norm in lowest terms only
// by a power of 2.
part of symmetry

// Takes the move back, and leaves the quaternion twice as long as it was before the move.
spec fn before_move(q: Quadruple, move: Move) -> Quadruple {
  match move {
    :turn_a(axis) => quarter_turn(axis).conjugate().after(q)
    :turn_b(axis) => q.after(quarter_turn(axis).conjugate())
    :swap_crystals => q.conjugate().times(2)
  }
}

proof fn move_adds_only_twos(q: Quadruple, move: Move) {
  require q.is_in_lowest_terms(), after_move(q, move).norm() > 0
  claim 1 <= after_move(q, move).common_factor() <= 2

  divided_by_gcd(after_move(q, move))
  (reduced, factor) = (after_move(q, move).reduced(), after_move(q, move).common_factor())
  back = before_move(reduced, move)
  prove back.times(factor) == q.times(2) by { cases move }
  shows_divides(factor, 2 * q.w, back.w)
  shows_divides(factor, 2 * q.x, back.x)
  shows_divides(factor, 2 * q.y, back.y)
  shows_divides(factor, 2 * q.z, back.z)
  divides_multiples_of_parts(q, factor, 2)
}

proof fn move_keeps_sigma_in_lowest_terms(q: Quadruple, move: Move) {
  require q.is_in_lowest_terms()
  claim after_move(q, move).norm() > 0, after_move(q, move).sigma() == q.sigma()

  moved = after_move(q, move)
  sigma_in_lowest_terms(q)
  prove moved.norm() == q.norm() or moved.norm() == 2 * q.norm()
  divided_by_gcd(moved)
  sigma_in_lowest_terms(moved.reduced())
  move_adds_only_twos(q, move)
  prove moved == moved.reduced() or moved == moved.reduced().times(2)
  prove moved.norm() == moved.reduced().norm() or moved.norm() == 4 * moved.reduced().norm()
}

proof fn moves_keep_sigma(q: Quadruple, moves: [Move]) {
  require q.norm() > 0
  claim after_moves(q, moves).norm() > 0, after_moves(q, moves).sigma() == q.sigma()

  if moves.last() is some(last) {
    moves_keep_sigma(q, moves[..moves.size - 1])
    before = after_moves(q, moves[..moves.size - 1])
    divided_by_gcd(before)
    reducing_keeps_sigma(before)
    move_keeps_sigma_in_lowest_terms(before.reduced(), last)
    move_scales(before.reduced(), last, before.common_factor())
    scaling_keeps_sigma(after_move(before.reduced(), last), before.common_factor())
  }
}

pub proof fn boundary_has_one_sigma(one: Quadruple, other: Quadruple) {
  require one.norm() > 0, other.norm() > 0, is_same_boundary(one, other)
  claim one.sigma() == other.sigma()

  // Neither the moves nor the scales at the two ends change Σ.
  prove every route: Route {
    if route.leads(one, other) { one.sigma() == other.sigma() }
  } by {
    moves_keep_sigma(one, route.moves)
    scaling_keeps_sigma(after_moves(one, route.moves), route.scale)
    scaling_keeps_sigma(other, route.other_scale)
  }
}
