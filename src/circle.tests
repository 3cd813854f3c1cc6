test "any finite angle gives a point on the circle" (bits: u64, common: F64) {
  for angle in [F64.from_bits(bits), common, F64.max_value(), F64.min_value()] {
    if not angle.is_finite() { continue }
    (cosine, sine) = cosine_and_sine_full_range(angle)
    expect cosine.hypot(sine).is_near(1.0, 1e-15)
  }
}

test "the two ways agree all around the circle" {
  for step in 0..=1024 {
    angle = tau * F64(step) / 1024.0
    (quick, slow) = (cosine_and_sine(angle), cosine_and_sine_full_range(angle))
    expect quick.0.is_near(slow.0, 3e-16) and quick.1.is_near(slow.1, 3e-16)
  }
}

expect cosine_and_sine(0.0) == (1.0, 0.0)
