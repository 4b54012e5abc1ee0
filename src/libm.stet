// The two functions that the demand models take from the C library. libm.c answers the port.

// Both are declared pure, so proofs assume that the same argument always gets the same answer.
pub port Libm {
  // The complementary error function.
  erfc(x: F64) pure -> F64

  // The natural logarithm of the gamma function's absolute value.
  lgamma(x: F64) pure -> F64
}
