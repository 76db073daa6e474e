import ./examples {
  all_safe, ask, attempt, cure, Cure, flat, marking, SmallFault, support, tripped, unmarked,
  wrong_mode,
}
import ./catalog { Remedy }
import ./look_alikes

fn symptoms() -> Map<Text, Symptom> {
  Map.of(
    examples.Sign.all,
    sign => (Text(sign.name), Symptom { name: sign.name, wording: "{sign.name}?" }),
  )
}

test "faults that can be told apart each get their own remedy" {
  expect branch([flat, tripped, wrong_mode], symptoms(), unmarked, 40, 20) == examples.good_guide()
}

test "look-alikes that need different remedies are referred, if neither is safe to try" {
  expect branch(
    [wrong_mode, Fault { ..wrong_mode, remedy_id: "relay" }],
    symptoms(),
    unmarked,
    40,
    20,
  ) == support
}

test "a fault is only referred if it has no remedy, or has a look-alike" (small: List<SmallFault>) {
  faults = examples.numbered(small).values()
  root = branch(faults, symptoms(), unmarked, 40, 20)
  for fault in faults {
    is_clear = faults.all(
      other => other.remedy_id == fault.remedy_id or look_alikes.can_tell_apart(fault, other)
    )
    if is_clear and fault.remedy_id is not none {
      expect review.verdict(root, fault, unmarked) == :cured
    }
  }
}

test "a suggestion passes, and keeps to its limits" (small: List<SmallFault>, safe: List<Cure>) {
  (budget, depth) = (each(0..5), each(0..4))
  faults = examples.numbered(small).values()
  root = branch(faults, symptoms(), marking(safe), budget, depth)
  expect walk.can_publish(root, faults, marking(safe))
  expect root.question_count() <= budget and root.depth() <= depth
}

// Each fault has a remedy of its own, and always shows the numbered symptoms in its list.
fn count_cured(shown: [List<Int>], budget: Int) -> Int {
  faults = shown.map(numbers => {
    always = numbers.map(number => Text("{number}"))
    Fault { name: "F", remedy_id: always.join(" "), always }
  })

  known =
    Map.of(faults.flat_map(it => it.always), id => (copy id, Symptom { name: id, wording: "?" }))
  root = branch(faults, known, unmarked, budget, 20)
  faults.count(fault => review.verdict(root, fault, unmarked) is :cured)
}

// Ten faults, which each show all but one of ten symptoms, take nine questions.
test "a suggestion doesn't give up early when most faults answer yes" {
  numbers = List.filled_by(10, it => it)
  expect count_cured(numbers.map(lacking => numbers.filter(it => it != lacking)), 40) == 10
}

// Each number's bits are one fault's symptoms. Every question separates at least one more fault.
test "a suggestion cures every fault if it may ask one question fewer than there are" (
  patterns: List<u8>,
) {
  bits = List.filled_by(8, it => it)
  shown = Set.of(patterns).keys().map(pattern => bits.filter(bit => (Int(pattern) >> bit) & 1 == 1))
  expect count_cured(shown, shown.size - 1) == shown.size
}

test "a suggestion for a step has at most 40 questions, and keeps to its guide's limits" {
  (room, above, expected) = each((200, 0, 40), (41, 0, 40), (9, 0, 9), (200, 17, 7), (200, 20, 0))

  // Three questions part these into four groups of look-alikes, whose tries use all that's left.
  var known = Catalog { symptoms: symptoms() }
  for always in [List<Text>(), ["blank"], ["cold"], ["blank", "cold"]] {
    for _ in 0..20 {
      id: Text = "{known.faults.size}"
      known.remedies[id] = Remedy { name: id, instructions: "Do it.", is_safe_to_try: true }
      known.faults[id] = Fault { name: id, remedy_id: id, always }
    }
  }

  var root = copy support
  for _ in 0..above { root = ask("hum", support, root) }
  stop = review.stops(root, known.faults, known.remedies).last() else panic("it has a step")
  expect for_stop(known, stop, room).question_count() == expected
}

// ## Tries

// Faults that all look the same, and need these remedies. "" is for one that has none.
fn alike(needs: [Str]) -> List<Fault> {
  needs.map(id => Fault { ..wrong_mode, remedy_id: if id == "" { none } else { Text(id) } })
}

test "the remedy that cures most is tried first, and the last that's needed is an ending" {
  faults = alike(["batteries", "heat", "breaker", "heat", "breaker", "heat"])
  expect branch(faults, symptoms(), all_safe, 40, 20)
    == attempt("heat", attempt("breaker", cure("batteries")))
  expect branch(faults, symptoms(), marking([:batteries, :breaker]), 40, 20)
    == attempt("breaker", attempt("batteries", cure("heat")))
}

test "a tie goes by the remedies' names, and not by their ids or their case" {
  var remedies = copy all_safe
  remedies["batteries"] = Remedy { name: "Swap cells", instructions: "Do.", is_safe_to_try: true }
  expect branch(alike(["batteries", "heat", "breaker", ""]), symptoms(), remedies, 40, 20)
    == attempt("breaker", attempt("heat", attempt("batteries", support)))
}

test "faults are referred once the safe remedies or the room have run out" {
  faults = alike(["batteries", "breaker", "heat"])
  expect branch(faults, symptoms(), marking([:heat]), 40, 20) == attempt("heat", support)
  (budget, depth) = each((1, 20), (40, 1))
  expect branch(faults, symptoms(), all_safe, budget, depth) == attempt("batteries", support)
  expect branch(faults[1..], symptoms(), all_safe, budget, depth)
    == attempt("breaker", cure("heat"))
}

test "nothing is tried among faults of which one is dangerous, even its own remedy" {
  var faults = alike(["batteries", "breaker"])
  faults[each(0, 1)].is_dangerous = true
  expect branch(faults, symptoms(), all_safe, 40, 20) == support
}

test "a question comes before a try, and can set a dangerous fault aside" {
  expect branch([flat, tripped, wrong_mode], symptoms(), all_safe, 40, 20) == examples.good_guide()
  burnt = Fault { name: "burnt", always: ["blank"], is_dangerous: true }
  expect branch(alike(["heat", ""]) + [burnt], symptoms(), all_safe, 40, 20)
    == ask("blank", support, attempt("heat", support))
}

test "given room, a fault whose remedy is safe is cured if none is dangerous" (
  small: List<SmallFault>,
  safe: List<Cure>,
) {
  faults = small.map(it => Fault { ..it.fault(), is_dangerous: false })
  root = branch(faults, symptoms(), marking(safe), 1_000, 20)
  for fault in faults {
    id = fault.remedy_id else continue
    if walk.is_safe(id, marking(safe)) {
      expect review.verdict(root, fault, marking(safe)) == :cured
    }
  }
}
