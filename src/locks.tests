import system { FakeDisk }

with Fs, Disk, FileInfo, FileControl = FakeDisk.new()

test "a goal has one holder, until its lock is dropped" {
  expect held("w", [1, 2, 3]).is_empty()
  first = lock_first("w", [2, 1])
  second = lock_first("w", [2, 1])
  expect first?.goal == 2 and second?.goal == 1 and lock_first("w", [2, 1]) is none
  expect held("w", [1, 2, 3]) == [1, 2]

  _ = take first
  expect held("w", [1, 2, 3]) == [1]
  expect lock_first("w", [1, 2])?.goal == 2
}
