test "a guard that's ticked off twice comes back with one tick" {
  var kit = Kit {}
  kit.set_owned(:two, false)
  kit.set_owned(:two, false)
  expect not kit.owns(:two) and kit.owns(:three)
  kit.set_owned(:two, true)
  expect kit.owns(:two)
}

test "a saved kit can't take away the razor or the clipper" {
  kit = Kit { missing: [:razor, :bare_clipper] }
  expect kit.owns(:razor) and kit.owns(:bare_clipper)
}

// The claims take these lengths as given, and the barber picks up a guard by its number.
test "each number has the length that's usual for it" {
  expect Blade.all.map(blade => "{blade.number}={blade.length}").join(" ")
    == "=0 0=5 ½=15 1=30 1½=45 2=60 3=100 4=130 5=160 6=190 7=220 8=250"
}
