const radio = Radio {
  rain_loss: RainLoss { k: 0.5, alpha: 1.5 },
  modes: [
    Mode { mbps: 50, margin_db: 20.0 },
    Mode { mbps: 200, margin_db: 5.0 },
    Mode { mbps: 10, margin_db: 30.0 },
  ],
}

test "a link steps down through its modes, and then drops" {
  expect radio.state_at(each(0.0, 5.0)) == :working(200)
  expect radio.state_at(each(5.1, 20.0)) == :working(50)
  expect radio.state_at(30.0) == :working(10)
  expect radio.state_at(each(30.1, F64.infinity())) == :faded
}

test "fade follows the power law, and adds up along the path" {
  expect radio.fade_db([]) == 0.0

  // These lose 4 dB and 32 dB a kilometer.
  rain = [
    WetStretch { length_m: 2000.0, rain_mm_per_hour: 4 },
    WetStretch { length_m: 500.0, rain_mm_per_hour: 16 },
  ]
  expect (radio.fade_db(rain) - 24.0).abs() < 1e-9
}

test "every wet stretch of a path adds its own fade" (drawn: List<(u16, u8)>) {
  // Rain of n² mm an hour loses n³/2 dB a kilometer.
  rain =
    drawn.map(((meters, n)) => WetStretch { length_m: F64(meters), rain_mm_per_hour: Int(n) * n })
  exact = F64(drawn.sum(((meters, n)) => Int(n).pow(3) * meters)) / 2000.0
  expect (radio.fade_db(rain) - exact).abs() <= 1e-12 * exact
}
