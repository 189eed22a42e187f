fn live(capacity: Rate, share: Rate = 0) -> Member {
  Member { share, capacity, sustained: capacity, place_in_line: front_of_line, standing: :active }
}

fn expired(capacity: Rate, share: Rate) -> Member {
  Member { ..live(capacity, share), standing: :expired }
}

fn leaving(capacity: Rate, share: Rate) -> Member {
  Member { ..live(capacity, share), standing: :leaving }
}

fn overloaded(capacity: Rate, sustained: Rate, place_in_line: Int = 0) -> Member {
  Member { ..live(capacity), sustained, place_in_line }
}

test divide {
  100, []                                       => []
  0, [live(10)]                                 => [0]
  100, [live(100), live(300)]                   => [25, 75]
  100, [live(50), live(50), live(50)]           => [33, 33, 34]
  100, [live(30), live(40)]                     => [30, 40]
  100, [live(100, 100), live(100)]              => [100, 0]
  100, [live(60, 60), live(100)]                => [60, 40]
  100, [live(100, 50), expired(100, 50)]        => [100, 0]
  100, [live(70, 50), expired(70, 50)]          => [70, 0]
  100, [live(180), overloaded(180, 20)]         => [90, 10]
  100, [live(70), overloaded(180, 20)]          => [70, 30]
  100, [overloaded(100, 0), overloaded(100, 0)] => [50, 50]
  100, [overloaded(100, 10, 7), overloaded(100, 10, 3)] => [10, 90]
  100, [overloaded(50, 10, 7), overloaded(40, 10, 3), overloaded(50, 10, 9)] => [50, 40, 10]
  100, [overloaded(100, 0, 3), overloaded(100, 20, 7), overloaded(100, 0, 3)] => [40, 20, 40]
  100, [overloaded(30, 0, 7), overloaded(30, 0, 3)] => [30, 30]
  100, [live(100), leaving(100, 0)]             => [100, 0]
  100, [live(100, 50), leaving(100, 50)]        => [50, 50]
  100, [live(100, 30), leaving(100, 30), expired(100, 40)] => [70, 30, 0]
  100, [live(60), leaving(100, 10)]             => [60, 10]
  100, [overloaded(180, 20), leaving(100, 0)]   => [100, 0]
  100, [leaving(100, 0)]                        => [0]
}
