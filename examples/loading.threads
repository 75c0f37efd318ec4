# A level that sometimes freezes while it loads, for two different reasons.
counter loaded
counter sleeping
counter frames
lock cache
lock gpu
event wake

thread loader {
  repeat 3 {
    acquire cache
    acquire gpu
    loaded += 1
    release gpu
    release cache
  }
  if sleeping {
    signal wake
  }
}

thread renderer {
  repeat 8 {
    acquire gpu
    if loaded == 2 {    # It previews a texture, and takes the locks in the other order.
      acquire cache
      release cache
    }
    frames += 1
    release gpu
  }
}

thread game {
  if loaded < 3 {       # The loader may finish between this line and the next.
    sleeping = 1
    wait wake
  }
  assert loaded == 3
}
