test "a drought's look comes and goes gradually, and is complete for most of each season" {
  for tenth in 0..9000 {
    time = F64(tenth) / 10.0
    expect (drought_at(time + 0.1) - drought_at(time)).abs() < 0.01
    if 200 <= tenth % 3000 <= 1800 or tenth < 200 { expect drought_at(time) == 0 }
    if tenth % 3000 >= 2000 { expect drought_at(time) == 1 }
  }
}
