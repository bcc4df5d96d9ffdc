import ./every_match { best_rank, rank, short_board }
import ./fixtures { day }

test "the match is the best of all, on small boards" {
  set_time_limit(120s)
  seed = each(0..1500)
  board = short_board(seed, seed % 9)
  left_out: List<Name> = if seed % 4 == 0 { ["T0"] } else { [] }
  expect rank(board, find_match(board, left_out, day(0)).proposed.after)
    == best_rank(board, left_out)
}

test "the match is the best of all, with twelve spares" {
  set_time_limit(120s)
  board = short_board(each(0..30), 12, most_sets: 3)
  expect rank(board, find_match(board, [], day(0)).proposed.after) == best_rank(board, [])
}
