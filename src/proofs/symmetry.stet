// Why `disorientation` ignores symmetries. Its first two steps fold a quaternion into one wedge. A
// quarter turn of either crystal only flips the folded quaternion within that wedge, and the last
// step picks the same one of the two flips.
part of symmetry

spec fn in_order(q: Quadruple) -> Quadruple {
  (w, x, y, z) = (absolute(q.w), absolute(q.x), absolute(q.y), absolute(q.z))
  lesser_high = min(max(w, x), max(y, z))
  greater_low = max(min(w, x), min(y, z))
  Quadruple {
    w: max(max(w, x), max(y, z)),
    x: max(lesser_high, greater_low),
    y: min(lesser_high, greater_low),
    z: min(min(w, x), min(y, z)),
  }
}

spec fn third_turned(q: Quadruple) -> Quadruple {
  Quadruple { w, x, y, z } = q
  Quadruple { w: w + x + y + z, x: w + x - y - z, y: w - x + y - z, z: w - x - y + z }
}

spec fn without_third_turn(q: Quadruple) -> Quadruple {
  if q.w >= q.x + q.y + q.z { q.times(2) } else { in_order(third_turned(q)) }
}

spec fn folded(q: Quadruple) -> Quadruple {
  opaque

  claim result.w >= result.x >= result.y >= result.z >= 0

  without_third_turn(in_order(q))
}

// What `flip` returns.
spec fn flipped(q: Quadruple) -> Quadruple {
  Quadruple { w: q.w + q.x, x: q.w - q.x, y: q.y + q.z, z: q.y - q.z }
}

spec fn without_quarter_turn(q: Quadruple) -> Quadruple {
  if (q.w + q.x) * (q.w + q.x) > 2 * q.w * q.w { flipped(q) } else { q }
}

spec fn smallest(q: Quadruple) -> Quadruple { without_quarter_turn(folded(q)) }

// A quarter turn takes the sums and differences of two pairs of parts. This puts those pairs side
// by side, each in order of size.
spec fn paired(q: Quadruple, axis: Axis) -> Quadruple {
  (w, x, y, z) = (absolute(q.w), absolute(q.x), absolute(q.y), absolute(q.z))
  (partner, one, other) = match axis {
    :x => (x, y, z)
    :y => (y, x, z)
    :z => (z, x, y)
  }

  Quadruple { w: max(w, partner), x: min(w, partner), y: max(one, other), z: min(one, other) }
}

proof fn pairing_keeps_fold(q: Quadruple, axis: Axis) {
  claim folded(paired(q, axis)) == folded(q)

  prove in_order(paired(q, axis)) == in_order(q) by { cases axis }
}

proof fn flipping_commutes_with_folding(q: Quadruple) {
  require q.w >= q.x >= 0, q.y >= q.z >= 0
  claim folded(flipped(q)) == flipped(folded(q))
}

proof fn turning_flips(q: Quadruple, axis: Axis, turned: Quadruple) {
  require turned == quarter_turn(axis).after(q) or turned == q.after(quarter_turn(axis))
  claim folded(turned) == flipped(folded(q))

  prove paired(turned, axis) == flipped(paired(q, axis)) by { cases axis }

  pairing_keeps_fold(q, axis)
  pairing_keeps_fold(turned, axis)
  flipping_commutes_with_folding(paired(q, axis))
}

proof fn root_two_is_irrational(p: Int, q: Int) {
  require p >= 0, q >= 0
  claim if p * p == 2 * q * q { p == 0 and q == 0 }
  decreases q

  if p * p == 2 * q * q and q > 0 { root_two_is_irrational(2 * q - p, p - q) }
}

proof fn flipping_keeps_choice(q: Quadruple) {
  require q.w >= q.x >= q.y >= q.z >= 0
  claim without_quarter_turn(flipped(q)) == without_quarter_turn(q)
    or without_quarter_turn(flipped(q)) == without_quarter_turn(q).times(2)

  // The two flips never have the same angle.
  root_two_is_irrational(absolute(q.w + q.x), absolute(q.w))
}

proof fn moves_keep_class(class: Quadruple, q: Quadruple, moves: [Move]) {
  require class.scales_to(smallest(q))
  claim class.scales_to(smallest(after_moves(q, moves)))

  if moves.last() is some(last) {
    moves_keep_class(class, q, moves[..moves.size - 1])
    before = after_moves(q, moves[..moves.size - 1])
    match last {
      :turn_a(axis) | :turn_b(axis) => turning_flips(before, axis, after_move(before, last))
      :swap_crystals => { prove folded(before.conjugate()) == folded(before) }
    }

    flipping_keeps_choice(folded(before))
    scales_further(class, smallest(before), 2)
  }
}

proof fn extremes_scale(a: Int, b: Int, n: Int) {
  require n >= 0
  claim max(a * n, b * n) == max(a, b) * n and min(a * n, b * n) == min(a, b) * n
}

proof fn absolute_scales(a: Int, n: Int) { claim absolute(a * n) == absolute(a) * absolute(n) }

proof fn ordering_scales(q: Quadruple, n: Int) {
  claim in_order(q.times(n)) == in_order(q).times(absolute(n))

  absolute_scales(q.w, n)
  absolute_scales(q.x, n)
  absolute_scales(q.y, n)
  absolute_scales(q.z, n)
  (w, x, y, z) = (absolute(q.w), absolute(q.x), absolute(q.y), absolute(q.z))
  extremes_scale(w, x, absolute(n))
  extremes_scale(y, z, absolute(n))
  extremes_scale(max(w, x), max(y, z), absolute(n))
  extremes_scale(min(w, x), min(y, z), absolute(n))
  extremes_scale(min(max(w, x), max(y, z)), max(min(w, x), min(y, z)), absolute(n))
}

proof fn third_turn_scales(q: Quadruple, n: Int) {
  require n > 0
  claim without_third_turn(q.times(n)) == without_third_turn(q).times(n)

  prove (q.w * n >= q.x * n + q.y * n + q.z * n) == (q.w >= q.x + q.y + q.z)
  prove third_turned(q.times(n)) == third_turned(q).times(n)

  ordering_scales(third_turned(q), n)
}

proof fn quarter_turn_scales(q: Quadruple, n: Int) {
  require n > 0
  claim without_quarter_turn(q.times(n)) == without_quarter_turn(q).times(n)
}

proof fn scaling_keeps_class(class: Quadruple, q: Quadruple, n: Int) {
  require class.scales_to(smallest(q)), n != 0
  claim class.scales_to(smallest(q.times(n)))

  ordering_scales(q, n)
  third_turn_scales(in_order(q), absolute(n))
  prove folded(q.times(n)) == folded(q).times(absolute(n))
  quarter_turn_scales(folded(q), absolute(n))
  scales_further(class, smallest(q), absolute(n))
}

proof fn ordering_keeps_norm(q: Quadruple) { claim in_order(q).norm() == q.norm() }

proof fn folding_doubles_length(q: Quadruple) {
  claim folded(q).norm() == 4 * q.norm(), folded(q).w >= 2 * absolute(q.w)

  ordering_keeps_norm(q)
  prove third_turned(in_order(q)).norm() == 4 * in_order(q).norm()
}

proof fn class_turns_no_more(q: Quadruple, class: Quadruple) {
  require class.scales_to(smallest(q))
  claim not q.turns_less_than(class)

  fold = folded(q)
  folding_doubles_length(q)
  prove fold.w * fold.w >= 4 * q.w * q.w
  larger_w_turns_no_more(q, smallest(q), if smallest(q) == fold { 4 } else { 8 })
  prove every scale: Scale {
    if scale.factor > 0 and class.times(scale.factor) == smallest(q) {
      not q.turns_less_than(class)
    }
  } by {
    scaling_keeps_angle(q, class, scale.factor)
  }
}

proof fn larger_w_turns_no_more(p: Quadruple, q: Quadruple, growth: Int) {
  require q.norm() == growth * p.norm(), q.w * q.w >= growth * p.w * p.w
  claim not p.turns_less_than(q)
}

proof fn scaling_keeps_angle(p: Quadruple, q: Quadruple, n: Int) {
  require n > 0
  claim p.turns_less_than(q.times(n)) == p.turns_less_than(q)

  scaling_keeps_order(p.w * p.w * q.norm(), q.w * q.w * p.norm(), n * n)
}
