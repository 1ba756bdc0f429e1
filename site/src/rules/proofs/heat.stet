// How far rounding can take each step of `Heat.at` from the exact blend.
part of heat

spec fn is_close(rough: F32, exact: F64) -> Bool {
  -0.01 <= rough <= 2000.01 and -0.01 <= exact <= 2000.01 and (F64(rough) - exact).abs() <= 0.001
}

proof fn first_mix_is_close(a: F32, b: F32, share: F32) {
  claim if 0 <= a <= 2000 and 0 <= b <= 2000 and 0 <= share <= 1 {
    is_close(mix(a, b, share), blend(F64(a), F64(b), share))
  }
}

proof fn second_mix_is_close(a: F32, b: F32, exact_a: F64, exact_b: F64, share: F32) {
  claim if is_close(a, exact_a) and is_close(b, exact_b) and 0 <= share <= 1 {
    -0.1 <= mix(a, b, share) <= 2000.1
      and (F64(mix(a, b, share)) - blend(exact_a, exact_b, share)).abs() <= 0.01
  }
}

proof fn rounding_is_close(rough: F32, exact: F64) {
  claim if -0.1 <= rough <= 2000.1 and (F64(rough) - exact).abs() <= 0.01 {
    (F64(rough.round().to_int_clamped(0, 2000)) - exact).abs() <= 0.52
  }
}
