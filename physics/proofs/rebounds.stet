// Why a pair that `Pair.judge` lets go stays gone.

part of rebounds

// A pair that has just bounced goes on, if it's judged again as it is.
pub proof fn a_bounce_is_over(pair: Pair, bouncing: Bouncing, gravity: F64, onset: Onset) {
  claim if pair.judge(bouncing, gravity, onset) is :bounce(after) {
    after.judge(bouncing, gravity, :overlapped) is :go_on
  }
}

// A pair that's too slow to get away is never let go, since it would fall back over and over.
pub proof fn no_bound_pair_leaves(pair: Pair, bouncing: Bouncing, gravity: F64, onset: Onset) {
  require pair.is_physical(bouncing, gravity)

  claim match pair.judge(bouncing, gravity, onset) {
    :merge => true
    :bounce(after) => not after.is_bound(gravity)
    :go_on => not pair.is_bound(gravity)
  }

  match pair.judge(bouncing, gravity, onset) {
    :merge => {}
    :bounce(after) => leaving_is_escaping(after, bouncing, gravity)
    :go_on => leaving_is_escaping(pair, bouncing, gravity)
  }
}

proof fn leaving_is_escaping(pair: Pair, bouncing: Bouncing, gravity: F64) {
  require pair.is_physical(bouncing, gravity), pair.is_leaving(bouncing, gravity)

  claim not pair.is_bound(gravity)

  prove 2.0 * gravity * (pair.a.mass + pair.b.mass) >= 0.0
  prove bouncing.grip * pair.escape_speed(gravity, pair.a.radius + pair.b.radius) >= 0.0
}

// Whether gravity is on, and no number could make the limit NaN.
spec fn Pair.is_physical(self, bouncing: Bouncing, gravity: F64) -> Bool {
  gravity > 0.0
    and bouncing.sticking_speed >= 0.0
    and 1.0 <= bouncing.grip <= 1e50
    and @a.mass > 0.0
    and @b.mass > 0.0
    and @a.radius >= 0.0
    and @b.radius >= 0.0
    and (@a.radius + @b.radius).is_finite()
}

spec fn Pair.is_bound(self, gravity: F64) -> Bool {
  length_of(@velocity()) <= (2.0 * gravity * (@a.mass + @b.mass) / length_of(@offset())).sqrt()
}

spec fn Pair.is_leaving(self, bouncing: Bouncing, gravity: F64) -> Bool {
  not @always_merges(bouncing)
    and not @is_closing()
    and not @sticks(@velocity(), @limit(bouncing, gravity))
}
