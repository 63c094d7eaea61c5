assembly pod {
  bracket plate {
    position 0 0 12.0 mm

    scanner laser {
      position 0 0 38 mm  # from the data sheet
    }
  }
}

vehicle van {
  mount left uses pod {
    position 1600 550.0 1850 mm  # taped
    rotation rpy 0 0 90 deg
  }

  mount right uses pod {
    position 160 -55 185 cm
    rotation rpy 0 0 -90 deg
  }

  scanner chin {
    position 3.60 0 0.450 m
    rotation rpy 0.0 0.0 0.0 deg
  }
}
