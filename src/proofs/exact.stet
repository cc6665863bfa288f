// The algebra behind exact.stet's claims.
part of exact

proof fn along_axis(curvature: Rational, along: Rational, across: Rational, square: Int) {
  require across.top == 0, curvature.squared().times(along.squared()).equals(rational.of(square))

  claim curvature.squared()
    .times(along.squared().plus(across.squared()))
    .equals(rational.of(square))
  claim curvature.squared()
    .times(across.squared().plus(along.squared()))
    .equals(rational.of(square))
}

proof fn diagonal_of_square(curvature: Rational, x: Rational, y: Rational) {
  require x.abs().equals(y.abs()), curvature.squared().times(x.squared()).equals(rational.of(1))

  claim curvature.squared().times(x.squared().plus(y.squared())).equals(rational.of(2))
}
