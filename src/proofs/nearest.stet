// Why two descriptions of a class are enough. Folding a quaternion into the wedge never takes it
// further from one that's already there, and each class has just two folded descriptions.
part of symmetry

spec fn is_in_wedge(q: Quadruple) -> Bool { q.x >= q.y >= q.z >= 0 and q.w >= q.x + q.y + q.z }

proof fn class_is_in_wedge(class: Quadruple, q: Quadruple) {
  require class.scales_to(smallest(q))
  claim is_in_wedge(class)

  prove is_in_wedge(folded(q))
}

// Along each of the wedge's four edges, `far` reaches no further than `near`.
spec fn is_behind(far: Quadruple, near: Quadruple) -> Bool {
  far.w <= near.w
    and far.w + far.x <= near.w + near.x
    and 2 * far.w + far.x + far.y <= 2 * near.w + near.x + near.y
    and 3 * far.w + far.x + far.y + far.z <= 3 * near.w + near.x + near.y + near.z
}

proof fn folding_moves_forward(q: Quadruple) {
  claim is_behind(q.times(2), folded(q)), is_behind(q.times(-2), folded(q))
}

// Whatever is in the wedge is a sum of multiples of its edges.
proof fn edges_decide(center: Quadruple, far: Quadruple, near: Quadruple) {
  require is_in_wedge(center), is_behind(far, near)
  claim center.dot(far) <= center.dot(near)
}

proof fn fold_is_nearest(center: Quadruple, q: Quadruple) {
  require is_in_wedge(center)
  claim not center.is_nearer_to(q, folded(q))

  folding_moves_forward(q)

  // A quaternion and its negative are the same rotation, so the fold has to beat both.
  edges_decide(center, q.times(2), folded(q))
  edges_decide(center, q.times(-2), folded(q))
  folding_doubles_length(q)
  longer_shadow_is_nearer(center.dot(q), center.dot(folded(q)), q.norm(), folded(q).norm())
}

proof fn longer_shadow_is_nearer(shadow: Int, other: Int, norm: Int, other_norm: Int) {
  require -other <= 2 * shadow <= other, other_norm == 4 * norm, norm >= 0
  claim shadow * shadow * other_norm <= other * other * norm
}

proof fn scaling_keeps_nearness(center: Quadruple, rival: Quadruple, q: Quadruple, n: Int) {
  require n > 0
  claim center.is_nearer_to(rival, q.times(n)) == center.is_nearer_to(rival, q)

  prove center.dot(q.times(n)) == center.dot(q) * n and q.times(n).norm() == q.norm() * n * n
}

proof fn class_or_flip_is_nearest(center: Quadruple, class: Quadruple, rival: Quadruple) {
  require is_in_wedge(center), class.scales_to(smallest(rival))
  claim not center.is_nearer_to(rival, class) or not center.is_nearer_to(rival, flipped(class))

  fold_is_nearest(center, rival)
  prove every scale: Scale {
    if scale.factor > 0 and class.times(scale.factor) == smallest(rival) {
      not center.is_nearer_to(rival, class) or not center.is_nearer_to(rival, flipped(class))
    }
  } by {
    // Flipping twice only doubles a quaternion.
    prove folded(rival) == class.times(scale.factor)
      or folded(rival).times(2) == flipped(class).times(scale.factor)

    scaling_keeps_nearness(center, rival, folded(rival), 2)
  }
}
