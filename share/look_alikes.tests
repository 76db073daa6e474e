import ./examples { by_name, flat, tripped, wrong_mode }

test "faults that differ in a symptom that they always or never show aren't look-alikes" {
  expect pairs(by_name([flat, tripped, wrong_mode])).is_empty()
}

test "a symptom that only shows sometimes doesn't tell two faults apart" {
  loose = Fault {
    name: "loose",
    remedy_id: "batteries",
    always: ["blank"],
    sometimes: ["icon", "cold"],
  }

  expect pairs(by_name([flat, wrong_mode, loose, tripped])) == [
    LookAlikes { first_id: "flat", second_id: "loose", have_same_cure: true },
    LookAlikes { first_id: "loose", second_id: "tripped", have_same_cure: false },
  ]
}
