// Polynomials in many variables, with coefficients modulo a prime.

pub module
