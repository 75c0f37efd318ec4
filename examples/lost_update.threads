# Each line is atomic, so an increment that can race is written as a read and a write.
counter score

thread player * 2 {
  local seen = score
  score = seen + 1
}

finally score == 2
