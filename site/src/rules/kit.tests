test "a guard that's ticked off twice comes back with one tick" {
  var kit = Kit {}
  kit.set_owned(:two, false)
  kit.set_owned(:two, false)
  expect not kit.owns(:two) and kit.owns(:three)
  kit.set_owned(:two, true)
  expect kit.owns(:two)
}

test "a saved kit can't take away the razor or the clipper" {
  kit = Kit { missing: [:razor, :bare_clipper] }
  expect kit.owns(:razor) and kit.owns(:bare_clipper)
}
