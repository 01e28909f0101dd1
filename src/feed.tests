test drops_line {
  [0, 0, 0, 0, 0, 0]  => ""
  [0, 10, 2, 0, 0, 0] => "dropped 12 debug=10 info=2\n"
  [1, 2, 3, 4, 5, 6]  => "dropped 21 trace=1 debug=2 info=3 warn=4 error=5 fatal=6\n"
}
