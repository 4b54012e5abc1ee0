// The two functions that the demand models take from the C library. libm.c answers the port.

pub port Libm {
  // The complementary error function.
  erfc(x: F64) readonly -> F64

  // The natural logarithm of the gamma function's absolute value.
  lgamma(x: F64) readonly -> F64
}
