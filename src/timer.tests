// Returns the minutes of the first two days in which the timer switches, one way or the other.
fn switches(timer: Timer) -> List<Int> {
  List
    .filled_by(2879, minute => minute + 1)
    .filter(minute => timer.includes(u32(minute)) != timer.includes(u32(minute - 1)))
}

test "a timer's hours run from its first minute until just before its second, every day" {
  timer = Timer { off_at: 20, on_at: 50 }
  expect not timer.includes(0) and switches(timer) == [20, 50, 1460, 1490]
}

test "a timer's hours may cross midnight" {
  timer = Timer { off_at: 1380, on_at: 300 }
  expect timer.includes(0) and switches(timer) == [300, 1380, 1740, 2820]
}

test "a timer's hours may start or end at midnight" {
  (all_but_last, only_last) = (Timer { off_at: 0, on_at: 1439 }, Timer { off_at: 1439, on_at: 0 })
  expect all_but_last.includes(0) and not only_last.includes(0)
  expect switches(each(all_but_last, only_last)) == [1439, 1440, 2879]
}
