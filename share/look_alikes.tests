import ./examples { by_name, flat, SmallFault, tripped, wrong_mode }

test "faults that differ in a symptom that they always or never show aren't look-alikes" {
  expect pairs(by_name([flat, tripped, wrong_mode])).is_empty()
}

test "a symptom that only shows sometimes doesn't tell two faults apart" {
  loose = Fault {
    name: "loose",
    remedy_id: "batteries",
    always: ["blank"],
    sometimes: ["icon", "cold"],
  }

  expect pairs(by_name([flat, wrong_mode, loose, tripped])) == [
    LookAlikes { first_id: "flat", second_id: "loose", have_same_cure: true },
    LookAlikes { first_id: "loose", second_id: "tripped", have_same_cure: false },
  ]
}

test "each pair that one customer's symptoms could fit is listed, once" (small: List<SmallFault>) {
  var expected = List<LookAlikes>()
  for i, first in small {
    for j in i + 1..small.size {
      second = small[j]
      signs = [(first.blank, second.blank), (first.icon, second.icon), (first.cold, second.cold)]
      if signs.all(((a, b)) => a == b or a is :sometimes or b is :sometimes) {
        have_same_cure = first.cure == second.cure
        expected.push(LookAlikes { first_id: "{i}", second_id: "{j}", have_same_cure })
      }
    }
  }

  expect pairs(examples.numbered(small)) == expected
}
