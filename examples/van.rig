# Test van 7. x is forward, y is left and z is up, from the middle of the rear axle.
tolerance 0.01 mm 0.001 deg

# The standard corner pod, from drawing 114 rev C.
assembly pod {
  bracket plate {
    position 0 0 12.0 mm

    # The position is that of the optical center.
    scanner laser {
      position 0.00 0.00 1.50 in  # from the data sheet
      rotation rpy 0.0 0.0 180.0 deg  # the cable faces forward
    }
  }
}

vehicle van {
  mount roof {
    position 1.20 m 0 m 1850 mm

    mount left uses pod {
      position 40 55 0 cm
      rotation axis-angle 0 0 1 45 deg
    }

    mount right uses pod {
      position 40 -55 0 cm
      rotation axis-angle 0 0 1 -45 deg
    }
  }

  mount bumper {
    position 3.60 0 0.450 m
    rotation rpy 0 0 0 deg

    # On loan until March.
    scanner chin {
      position 80 0.0 -25 mm  # taped, not surveyed
      rotation quaternion wxyz 0.9962 0 0.0872 0
    }
  }
}
