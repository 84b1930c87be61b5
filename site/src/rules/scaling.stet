// Scales some amounts up or down to a total, when each has a limit that it can't pass.

// Both numbers are above zero.
pub data Part { amount: F64, limit: F64 }

pub fn Part.scaled(self, factor: F64) -> F64 { min(@amount * factor, @limit) }

// Returns the one factor that makes the scaled parts add up to `total`. If their limits don't allow
// that, it takes every part to its limit.
pub fn factor_for(parts: [Part], total: F64) -> F64 {
  var factor = 0.0, full_before = -1

  // Each pass shares what the full parts can't take among the rest, which may fill some of those.
  loop {
    var full = 0, held = 0.0, free = 0.0
    for part in parts {
      if part.amount * factor >= part.limit {
        full += 1
        held += part.limit
      } else {
        free += part.amount
      }
    }

    if full == full_before or full == parts.size { return factor }
    full_before = full
    factor = max(factor, (total - held) / free)
  }
}

const three = [
  Part { amount: 1.0, limit: 8.0 },
  Part { amount: 2.0, limit: 8.0 },
  Part { amount: 5.0, limit: 8.0 },
]

expect factor_for(three, 4.0) == 0.5
expect factor_for(three, 14.0) == 2.0
expect factor_for(three, 22.0) == 6.0
expect three.all(part => part.scaled(factor_for(three, 30.0)) == 8.0)

test "the scaled parts reach the total, or else all their limits" (pairs: List<(u8, u8)>, n: u16) {
  parts =
    pairs.map(((amount, limit)) => Part { amount: F64(amount) + 0.1, limit: F64(limit) + 0.1 })
  total = F64(n) / 50.0 + 0.1
  factor = factor_for(parts, total)
  reached = parts.sum(part => part.scaled(factor))
  expect reached.is_near(min(total, parts.sum(part => part.limit)), 1e-6)
}
