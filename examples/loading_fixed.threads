# loading.threads, with one order for the locks and a signal that's always sent.
counter loaded
counter frames
lock cache
lock gpu
event wake

thread loader {
  repeat 3 {
    acquire gpu
    acquire cache
    loaded += 1
    release cache
    release gpu
  }
  signal wake
}

thread renderer {
  repeat 8 {
    acquire gpu
    if loaded == 2 {
      acquire cache
      release cache
    }
    frames += 1
    release gpu
  }
}

thread game {
  wait wake
  assert loaded == 3
}
