test "airtime is the preamble and eight bits a byte" {
  expect Rate.kbps4.airtime(1) == 4ms
  expect Rate.kbps64.airtime(80) == 12ms
}

test "no rate's byte time is rounded" {
  rate = each(Rate.all)
  expect rate.byte_time() * rate.bits_per_second == 8s
}
