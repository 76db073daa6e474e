import ./examples {
  all_safe, ask, attempt, cure, flat, good_guide, marking, support, tripped, unfinished, unmarked,
  wrong_mode,
}

// Until the tests of tries, every remedy is safe to try, which mustn't excuse a wrong ending.
test "a guide that takes each fault to its remedy can be published" {
  expect can_publish(good_guide(), [flat, tripped, wrong_mode], all_safe)
}

test "a referral suits any fault, and is all that suits one with no remedy" {
  burnt = Fault { name: "burnt", always: ["cold"] }
  expect can_publish(support, [flat, tripped, burnt], all_safe)
  expect not can_publish(good_guide(), [flat, tripped, burnt], all_safe)
}

test "one wrong ending is enough to stop a guide" {
  expect not can_publish(
    ask("blank", cure("batteries"), cure("heat")),
    [flat, tripped, wrong_mode],
    all_safe,
  )
}

test "a symptom that only shows sometimes has to end well both ways" {
  expect not passes(ask("cold", cure("batteries"), cure("heat")), flat, all_safe)
  expect not passes(ask("cold", cure("heat"), cure("batteries")), flat, all_safe)
  expect passes(ask("cold", support, cure("batteries")), flat, all_safe)
}

test "a symptom that only shows sometimes may have gone by the time that it's asked about again" {
  root = ask("cold", ask("cold", support, cure("heat")), support)
  expect not can_publish(root, [flat], all_safe)
    and needs_caution(root, [:yes, :no], [flat], all_safe)

  // Nobody whose fault always or never shows it gets there.
  steady = [tripped, Fault { name: "dim", always: ["blank"] }]
  expect steady.all(fault => passes(root, fault, all_safe))
    and untested_paths(root, steady, all_safe) == [[:yes, :no]]
}

test "an unfinished branch stops a guide, even if no fault reaches it" {
  expect not can_publish(ask("cold", support, unfinished), [wrong_mode], all_safe)
  expect not can_publish(unfinished, [], all_safe)
}

test "a remedy that no fault reaches stops a guide, even if one reaches it elsewhere" {
  root = ask("icon", cure("heat"), cure("heat"))
  expect not can_publish(root, [wrong_mode], all_safe)
    and untested_paths(root, [wrong_mode], all_safe) == [[:yes]]
  expect not needs_caution(root, [:yes], [wrong_mode], all_safe)
}

test "a fault tests the endings that it only sometimes reaches" {
  expect can_publish(ask("cold", cure("batteries"), cure("batteries")), [flat], all_safe)
  expect can_publish(
    ask("cold", ask("cold", support, cure("batteries")), support),
    [flat],
    all_safe,
  )
}

test "a referral, an unfinished branch and a wrong ending aren't untested" {
  root = ask("icon", ask("cold", support, unfinished), cure("batteries"))
  expect untested_paths(root, [wrong_mode], all_safe).is_empty()
}

test "with no faults, a guide can be published only if it offers no remedy" {
  expect can_publish(ask("cold", support, support), [], all_safe)
    and not can_publish(cure("heat"), [], all_safe)
}

test "a new fault puts a caution on just the endings that it wrongly reaches" {
  loose = Fault { name: "loose", remedy_id: "batteries", always: ["blank"], sometimes: ["icon"] }
  faults = [flat, tripped, wrong_mode, loose]
  expect needs_caution(good_guide(), [:yes, :no], faults, all_safe)
  expect not needs_caution(good_guide(), [:yes, :yes], faults, all_safe)
  expect not needs_caution(good_guide(), [:no], faults, all_safe)
  expect not needs_caution(good_guide(), [:yes], faults, all_safe)
}

// ## Tries

test "a try is wrong for another fault unless it's safe and that fault isn't dangerous" {
  (is_safe_to_try, is_dangerous, is_right) =
    each((true, false, true), (true, true, false), (false, false, false), (false, true, false))
  remedies = if is_safe_to_try { marking([:batteries]) } else { marking([:breaker, :heat]) }
  (root, faults) =
    (attempt("batteries", cure("breaker")), [flat, Fault { ..tripped, is_dangerous }])
  expect can_publish(root, faults, remedies) == is_right
  expect needs_caution(root, [], faults, remedies) != is_right
  expect not needs_caution(root, [each(:yes, :no)], faults, remedies)
  expect untested_paths(root, faults, remedies).is_empty()
}

test "a fault's own remedy can be tried whatever the marks, and the fault stops there" {
  faults = [Fault { ..flat, is_dangerous: true }]
  expect can_publish(attempt("batteries", support), faults, unmarked)
  expect untested_paths(attempt("batteries", cure("batteries")), faults, unmarked) == [[:no]]
  expect untested_paths(attempt("batteries", attempt("batteries", support)), faults, all_safe)
    == [[:no]]
  expect not can_publish(attempt("batteries", unfinished), faults, all_safe)
}

test "a fault goes on by No even from a try that's wrong for it" {
  expect needs_caution(attempt("batteries", cure("heat")), [:no], [tripped], unmarked)
}

test "a try that cures nothing is untested, unless it's wrong" {
  root = attempt("batteries", support)
  expect untested_paths(root, each([], [tripped]), all_safe) == [[]]
  expect not can_publish(root, [tripped], all_safe)
  expect not needs_caution(root, [], [tripped], all_safe)
  expect untested_paths(root, [tripped], unmarked).is_empty()
}

// ## Skips

test "someone who skips their own remedy is cautioned at another's, whatever the marks" {
  (root, faults) = (attempt("batteries", cure("breaker")), [flat, tripped])
  expect can_publish(root, faults, all_safe)
  expect needs_caution(root, [:skip], faults, all_safe)
  expect not needs_caution(root, [:no], faults, all_safe)
}

test "after skipping their own remedy, they're cautioned at just a try that could harm them" {
  (is_safe_to_try, is_dangerous, is_harmless) =
    each((true, false, true), (true, true, false), (false, false, false))
  remedies = if is_safe_to_try { all_safe } else { marking([:batteries]) }
  root = attempt("batteries", attempt("breaker", support))
  faults = [Fault { ..flat, is_dangerous }, tripped]
  expect can_publish(root, faults, remedies) and not needs_caution(root, [:no], faults, remedies)
  expect needs_caution(root, [:skip], faults, remedies) != is_harmless
  expect not needs_caution(root, [:skip, each(:yes, :no, :skip)], faults, remedies)
}

test "a skip brings no caution once a later answer rules the skipped remedy's fault out" {
  root = attempt("batteries", ask("icon", support, cure("breaker")))
  expect not needs_caution(root, [:skip, :no], [flat, tripped], all_safe)
}

test "nobody skips a question, even about a symptom that comes and goes" {
  expect not reaches(ask(each("blank", "cold", "hum"), support, support), [:skip], flat)
}
