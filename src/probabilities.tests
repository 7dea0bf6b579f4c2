test text {
  0, 7             => "0.0000"
  7, 7             => "1.0000"
  2, 3             => "0.6667"
  1, 32            => "0.0313"
  1, 20_000        => "0.0001"
  1, 20_001        => "0.0000"
  19_999, 20_000   => "1.0000"
  1 << 55, 1 << 56 => "0.5000"
}
