// These tests call the real C library, in its sandbox.
import math { pi }

test "erfc gives known values, even far out in the tail" {
  expect Libm.erfc(0.0) == 1.0
  expect Libm.erfc(1.0).is_near(0.157299207050285, 1e-14)
  expect Libm.erfc(-1.0).is_near(1.842700792949715, 1e-14)
  expect (Libm.erfc(10.0) / 2.088487583762545e-45).is_near(1.0, 1e-12)
}

test "lgamma gives the logarithms of factorials, even of those too large for a float" {
  expect Libm.lgamma(1.0) == 0.0
  expect Libm.lgamma(6.0).is_near(F64(120).ln(), 1e-14)
  expect Libm.lgamma(0.5).is_near(pi.sqrt().ln(), 1e-14)
  expect Libm.lgamma(1001.0).is_near(5912.128178488163, 1e-10)
}
