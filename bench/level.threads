# A level load. 200 assets go from the disk, through a queue of 8, to the cache and the GPU.
counter queued
counter fetched
counter taken
counter decoded
counter uploaded
counter cached_bytes
counter mixed
counter frames
counter sleeping
counter done
lock queue
lock cache
lock gpu
lock audio
event start
event level_ready

thread reader {
  wait start
  repeat 200 {
    wait until queued < 8
    acquire queue
    queued += 1
    fetched += 1
    release queue
  }
}

thread worker * 8 {
  wait start
  while taken < 200 {
    acquire queue
    if taken < 200 {
      local asset = taken + 1
      taken = asset
      release queue
      wait until fetched >= asset
      acquire queue
      queued -= 1
      assert queued >= 0
      release queue
      local size = asset * 37 % 101 + 1
      acquire cache
      cached_bytes += size
      decoded += 1
      release cache
    } else {
      release queue
    }
  }
}

thread uploader {
  while uploaded < 200 {
    wait until decoded > uploaded
    acquire cache
    acquire gpu
    uploaded += 1
    release gpu
    release cache
  }
  signal level_ready
}

thread mixer {
  wait start
  repeat 30 {
    acquire audio
    mixed += 1
    release audio
    yield
  }
}

thread screen {
  while not done {
    acquire gpu
    local percent = uploaded * 100 / 200
    assert percent <= 100
    frames += 1
    release gpu
    yield
  }
}

thread game {
  signal start
  if frames == 0 {
    yield
  }
  sleeping = 1
  wait level_ready
  sleeping = 0
  acquire audio
  assert uploaded == 200 and queued == 0
  release audio
  done = 1
}

finally decoded == 200 and mixed == 30
finally cached_bytes == 10236
