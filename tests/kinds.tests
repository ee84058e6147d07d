import backnames/kinds

// The other tests mostly use these names on both sides, and so would agree with a wrong number.
test "each type has the number that IANA gives it" {
  expect kinds.a == 1
  expect kinds.ns == 2
  expect kinds.cname == 5
  expect kinds.soa == 6
  expect kinds.ptr == 12
  expect kinds.mx == 15
  expect kinds.txt == 16
  expect kinds.sig == 24
  expect kinds.aaaa == 28
  expect kinds.srv == 33
  expect kinds.naptr == 35
  expect kinds.dname == 39
  expect kinds.opt == 41
  expect kinds.rrsig == 46
  expect kinds.tkey == 249
  expect kinds.tsig == 250
}
