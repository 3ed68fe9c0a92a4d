test best_first {
  [4, 0, 9, 4, 7], 9 => [2, 4, 0, 3]
  [4, 0, 9, 4, 7], 3 => [2, 4, 0]
  [0, 0], 1          => []
  [], 1              => []
}
