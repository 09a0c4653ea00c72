test move_between {
  100, 97                          => -3
  none, 97                         => 0
  100, none                        => 0
  Int.min_value(), Int.max_value() => max_move
}
