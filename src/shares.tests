fn live(capacity: Rate, share: Rate = 0) -> Member { Member { share, capacity, is_live: true } }

fn expired(capacity: Rate, share: Rate) -> Member {
  Member { ..live(capacity, share), is_live: false }
}

test divide {
  100, []                                => []
  0, [live(10)]                          => [0]
  100, [live(100), live(300)]            => [25, 75]
  100, [live(50), live(50), live(50)]    => [33, 33, 34]
  100, [live(30), live(40)]              => [30, 40]
  100, [live(100, 100), live(100)]       => [100, 0]
  100, [live(60, 60), live(100)]         => [60, 40]
  100, [live(100, 50), expired(100, 50)] => [100, 0]
  100, [live(70, 50), expired(70, 50)]   => [70, 0]
}
