part of quaternion

pub proof fn Quaternion.equals_by_value(self, other: Quaternion) {
  require @value() == other.value()
  claim self == other

  @w.equals_by_value(other.w)
  @x.equals_by_value(other.x)
  @y.equals_by_value(other.y)
  @z.equals_by_value(other.z)
}

proof fn shows_scale(small: Quadruple, large: Quadruple, scale: Scale) {
  require scale.factor > 0, small.times(scale.factor) == large
  claim small.scales_to(large)
}

proof fn gcd_leaves_lowest_terms(
  q: Quadruple,
  reduced: Quadruple,
  of_wx: Int,
  of_yz: Int,
  factor: Int,
) {
  require is_gcd(of_wx, q.w, q.x), is_gcd(of_yz, q.y, q.z), is_gcd(factor, of_wx, of_yz)
  require factor > 0, reduced.times(factor) == q
  claim reduced.is_in_lowest_terms() and reduced.scales_to(q)

  prove every wx: Multipliers {
    every yz: Multipliers {
      every both: Multipliers {
        if of_wx == wx.a * q.w + wx.b * q.x
            and of_yz == yz.a * q.y + yz.b * q.z
            and factor == both.a * of_wx + both.b * of_yz {
          reduced.is_in_lowest_terms()
        }
      }
    }
  } by {
    multipliers = Quadruple {
      w: both.a * wx.a,
      x: both.a * wx.b,
      y: both.b * yz.a,
      z: both.b * yz.b,
    }

    prove reduced.dot(multipliers) * factor == factor
  }
}

pub proof fn scales_further(small: Quadruple, large: Quadruple, factor: Int) {
  require small.scales_to(large), factor > 0
  claim small.scales_to(large.times(factor))

  prove every scale: Scale {
    if scale.factor > 0 and small.times(scale.factor) == large {
      small.scales_to(large.times(factor))
    }
  } by {
    shows_scale(small, large.times(factor), Scale { factor: scale.factor * factor })
  }
}

// Of two ways to write a quaternion as a multiple, the one in lowest terms has the larger factor.
proof fn lowest_terms_scale_most(p: Quadruple, m: Int, q: Quadruple, n: Int) {
  require p.is_in_lowest_terms(), m > 0, n > 0, p.times(m) == q.times(n)
  claim m >= n

  prove every multipliers: Quadruple {
    if p.dot(multipliers) == 1 { m >= n }
  } by {
    prove q.dot(multipliers) * n == m
  }
}

pub proof fn lowest_terms_are_unique(p: Quadruple, q: Quadruple, multiple: Quadruple) {
  require p.is_in_lowest_terms(),
    q.is_in_lowest_terms(),
    p.scales_to(multiple),
    q.scales_to(multiple)
  claim p == q

  prove every m: Scale {
    every n: Scale {
      if m.factor > 0
          and n.factor > 0
          and p.times(m.factor) == multiple
          and q.times(n.factor) == multiple {
        p == q
      }
    }
  } by {
    lowest_terms_scale_most(p, m.factor, q, n.factor)
    lowest_terms_scale_most(q, n.factor, p, m.factor)
  }
}
