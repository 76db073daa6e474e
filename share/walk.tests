import ./examples { ask, cure, flat, good_guide, support, tripped, unfinished, wrong_mode }

test "a guide that takes each fault to its remedy can be published" {
  expect can_publish(good_guide(), [flat, tripped, wrong_mode])
}

test "a referral suits any fault, and is all that suits one with no remedy" {
  burnt = Fault { name: "burnt", always: ["cold"] }
  expect can_publish(support, [flat, tripped, burnt])
  expect not can_publish(good_guide(), [flat, tripped, burnt])
}

test "one wrong ending is enough to stop a guide" {
  expect not can_publish(ask("blank", cure("batteries"), cure("heat")), [flat, tripped, wrong_mode])
}

test "a symptom that only shows sometimes has to end well both ways" {
  expect not passes(ask("cold", cure("batteries"), cure("heat")), flat)
  expect not passes(ask("cold", cure("heat"), cure("batteries")), flat)
  expect passes(ask("cold", support, cure("batteries")), flat)
}

test "a symptom that only shows sometimes may have gone by the time that it's asked about again" {
  root = ask("cold", ask("cold", support, cure("heat")), support)
  expect not can_publish(root, [flat]) and needs_caution(root, [:yes, :no], [flat])

  // Nobody whose fault always or never shows it gets there.
  steady = [tripped, Fault { name: "dim", always: ["blank"] }]
  expect steady.all(fault => passes(root, fault)) and untested_paths(root, steady) == [[:yes, :no]]
}

test "an unfinished branch stops a guide, even if no fault reaches it" {
  expect not can_publish(ask("cold", support, unfinished), [wrong_mode])
  expect not can_publish(unfinished, [])
}

test "a remedy that no fault reaches stops a guide, even if one reaches it elsewhere" {
  root = ask("icon", cure("heat"), cure("heat"))
  expect not can_publish(root, [wrong_mode]) and untested_paths(root, [wrong_mode]) == [[:yes]]
  expect not needs_caution(root, [:yes], [wrong_mode])
}

test "a fault tests the endings that it only sometimes reaches" {
  expect can_publish(ask("cold", cure("batteries"), cure("batteries")), [flat])
  expect can_publish(ask("cold", ask("cold", support, cure("batteries")), support), [flat])
}

test "a referral, an unfinished branch and a wrong ending aren't untested" {
  root = ask("icon", ask("cold", support, unfinished), cure("batteries"))
  expect untested_paths(root, [wrong_mode]).is_empty()
}

test "with no faults, a guide can be published only if it offers no remedy" {
  expect can_publish(ask("cold", support, support), []) and not can_publish(cure("heat"), [])
}

test "a new fault puts a caution on just the endings that it wrongly reaches" {
  loose = Fault { name: "loose", remedy_id: "batteries", always: ["blank"], sometimes: ["icon"] }
  faults = [flat, tripped, wrong_mode, loose]
  expect needs_caution(good_guide(), [:yes, :no], faults)
  expect not needs_caution(good_guide(), [:yes, :yes], faults)
  expect not needs_caution(good_guide(), [:no], faults)
  expect not needs_caution(good_guide(), [:yes], faults)
}
