import ./modem { Level }

fn planned(level: Level, fade: u16, bytes_left: Size = 5_000) -> Plan? {
  best_piece(Forecast { level, fade }, 8, bytes_left)
}

test "a stronger trail gets a faster rate" {
  rates = [105, 135, 165, 195, 225].map(level => planned(Level(level), 100)?.rate else :kbps4)
  expect rates == [:kbps4, :kbps8, :kbps16, :kbps32, :kbps64]
}

test "a faster fade gets a smaller piece" {
  // There are 4 dB to spare, which last 80 ms or 40 ms, at 8 bytes a millisecond.
  expect planned(240, 500) == Plan { rate: :kbps64, size: 78 * 8 - 8 }
  expect planned(240, 1_000) == Plan { rate: :kbps64, size: 38 * 8 - 8 }
}

test "a rate that's about to fail is passed over for one that will last" {
  expect planned(203, 100)?.rate == :kbps64
  expect planned(203, 500)?.rate == :kbps32
}

test "a trail that's too weak or too brief gets no piece" {
  expect planned(79, 0) is none
  expect planned(85, 2_000) is none
}

test "a piece has no more than what's left, which may be nothing" {
  expect planned(300, 500, 3) == Plan { rate: :kbps64, size: 3 }
  expect planned(300, 500, 0) == Plan { rate: :kbps64, size: 0 }
}

test "the choice is as fast as any that a search of every rate and size finds" {
  level = each(75, 86, 115, 172, 201, 400)
  fade = each(0, 130, 900, 4_000)
  bytes_left = each(1, 60, 1_000)
  var best = 0.0, chosen = 0.0
  plan = planned(Level(level), u16(fade), bytes_left)
  for rate in Rate.all {
    for size in 1..=bytes_left {
      micros = 2_000 + (8 + size) * 8_000_000 / rate.bits_per_second
      if micros > 120_000 or fade * micros > (level - rate.min_level) * 1_000_000 { break }
      speed = F64(size) / F64(micros + 20_000) * 1e6
      best = max(best, speed)
      if plan == Plan { rate, size } { chosen = speed }
    }
  }

  expect chosen.floor() == best.floor() and (plan is none) == (best == 0.0)
}

test handshake_rate {
  -50 => :kbps4
  139 => :kbps4
  140 => :kbps8
  400 => :kbps64
}
