import ./examples {
  attempt, by_name, Cure, flat, marking, SmallFault, support, tripped, wrong_mode,
}

test "faults that differ in a symptom that they always or never show aren't look-alikes" {
  expect pairs(by_name([flat, tripped, wrong_mode])).is_empty()
}

test "a symptom that only shows sometimes doesn't tell two faults apart" {
  loose = Fault {
    name: "loose",
    remedy_id: "batteries",
    always: ["blank"],
    sometimes: ["icon", "cold"],
  }

  expect pairs(by_name([flat, wrong_mode, loose, tripped])) == [
    LookAlikes { first_id: "flat", second_id: "loose" },
    LookAlikes { first_id: "loose", second_id: "tripped" },
  ]
}

test "each pair that one customer's symptoms could fit is listed, once" (small: List<SmallFault>) {
  var expected = List<LookAlikes>()
  for i, first in small {
    for j in i + 1..small.size {
      second = small[j]
      signs = [(first.blank, second.blank), (first.icon, second.icon), (first.cold, second.cold)]
      if signs.all(((a, b)) => a == b or a is :sometimes or b is :sometimes) {
        expected.push(LookAlikes { first_id: "{i}", second_id: "{j}" })
      }
    }
  }

  expect pairs(examples.numbered(small)) == expected
}

test "a try is advised exactly if a guide could be published with it, and it cures just one" (
  first: SmallFault,
  second: SmallFault,
  safe: List<Cure>,
) {
  advised = helpful_tries(first.fault(), second.fault(), marking(safe))
  for remedy in Cure.all {
    root = attempt(remedy.name, support)
    helps = first.cure != second.cure
      and walk.can_publish(root, [first.fault(), second.fault()], marking(safe))
    expect advised.count(it => it == remedy.name) == if helps { 1 } else { 0 }
  }
}
