test show {
  0             => "0 B"
  1023          => "1023 B"
  1024          => "1.00 KiB"
  mib - 1       => "1.00 MiB"
  10 * mib - 1  => "10.0 MiB"
  512 * mib     => "512 MiB"
  1536 * mib    => "1.50 GiB"
  off_the_scale => "1 EiB or more"
}

test "a total stays on the scale" {
  expect total([]) == 0 and total([1, 2]) == 3
  expect total(List.filled(20, off_the_scale)) == off_the_scale
}

test "sizes are typed in powers of 1,024" {
  expect TypedSize.read("1.5G")?.bytes == 1536 * mib
  expect TypedSize.read("15")?.bytes == 15
  expect TypedSize.read(each("", "0", "-1G", "lots", "1024P", "99999999999P")) is none
}
