# A level load in a running game: the workers, uploader, renderer and audio never end.
counter queued
counter staging
counter uploaded
counter cache_bytes
counter frames
counter mixed
lock queue
lock cache
lock gpu
lock mixer
event upload auto
event level_ready

thread game {
  repeat 200 {
    wait until queued < 16
    acquire queue
    queued += 1
    release queue
  }
  wait level_ready
  assert uploaded == 200
}

background thread worker * 8 {
  while 1 {
    wait until queued > 0
    acquire queue
    if queued > 0 {
      queued -= 1
      release queue
      acquire cache
      local bytes = cache_bytes
      cache_bytes = bytes + 64
      release cache
      staging += 1
      signal upload
    } else {
      release queue
    }
  }
}

background thread uploader {
  while 1 {
    wait upload
    while staging > 0 {
      acquire gpu
      staging -= 1
      uploaded += 1
      release gpu
    }
    if uploaded == 200 {
      signal level_ready
    }
  }
}

background thread renderer {
  while 1 {
    acquire gpu
    frames += 1
    release gpu
    yield
  }
}

background thread audio {
  while 1 {
    acquire mixer
    mixed += 1
    release mixer
    yield
  }
}

finally cache_bytes == 200 * 64
