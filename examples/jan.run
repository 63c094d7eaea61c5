# A calibration run for pods.rig.
limit 20 mm 2 deg

measure right/plate/laser from chin {
  position -2003 -550 1451 mm
  rotation rpy 0 0 -90.2 deg
  adjust right  # the mount slipped
}

measure chin {
  position 3605 0 450 mm
}
