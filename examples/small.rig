vehicle van {
  mount roof {
    position 1.20 0 1.85 m
  }

  mount bumper {
    position 3.60 0 0.45 m

    # On loan until March.
    scanner chin {
      position 80 0.0 -25 mm  # taped
    }
  }
}
