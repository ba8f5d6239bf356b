test "wishes that fit are granted, and those that don't are turned down in proportion" {
  expect share([700, 0, 700], [:automatic; 3], 2048) == [700, 0, 700]
  expect share([3000, 1000], [:automatic; 2], 2048) == [1536, 512]
}

test "an override is served first, and a muted microphone takes nothing" {
  expect share([1024, 1024, 0], [:automatic, :muted, :overridden(1800)], 2048) == [248, 0, 1800]
  expect share([1024, 1024], [:automatic, :overridden(2048)], 2048) == [0, 2048]
}

test "overrides that come to more than the total are refused" {
  expect share([0, 0], [:overridden(1024), :overridden(1025)], 2048) is none
}

test "nothing is held back but rounding" (wishes: List<Wish>, total: Gain) {
  gains = share(wishes, wishes.map(_ => Control.automatic), total) else panic("nothing's reserved")
  due = min(wishes.sum(wish => Int(wish)), Int(total))
  expect due - wishes.size <= gains.sum(gain => Int(gain)) <= due
}
