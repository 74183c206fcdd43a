# packed_poly

Polynomials in many variables, with coefficients modulo a prime, and each term's exponents packed
into one integer.
