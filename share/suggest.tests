import ./examples { flat, SmallFault, support, tripped, unmarked, wrong_mode }
import ./look_alikes
import ./review

fn symptoms() -> Map<Text, Symptom> {
  Map.of(
    examples.Sign.all,
    sign => (Text(sign.name), Symptom { name: sign.name, wording: "{sign.name}?" }),
  )
}

test "faults that can be told apart each get their own remedy" {
  expect branch([flat, tripped, wrong_mode], symptoms(), unmarked, 40, 20) == examples.good_guide()
}

test "look-alikes that need different remedies are referred to support" {
  expect branch(
    [wrong_mode, Fault { ..wrong_mode, remedy_id: "relay" }],
    symptoms(),
    unmarked,
    40,
    20,
  ) == support
}

test "a fault is only referred if it has no remedy, or has a look-alike" (small: List<SmallFault>) {
  faults = examples.numbered(small).values()
  root = branch(faults, symptoms(), unmarked, 40, 20)
  for fault in faults {
    is_clear = faults.all(
      other => other.remedy_id == fault.remedy_id or look_alikes.can_tell_apart(fault, other)
    )
    if is_clear and fault.remedy_id is not none {
      expect review.verdict(root, fault, unmarked) == :cured
    }
  }
}

test "a suggestion keeps to its limits" (small: List<SmallFault>) {
  (budget, depth) = (each(0..5), each(0..4))
  root = branch(examples.numbered(small).values(), symptoms(), unmarked, budget, depth)
  expect root.question_count() <= budget and root.depth() <= depth
}

// Each fault has a remedy of its own, and always shows the numbered symptoms in its list.
fn count_cured(shown: [List<Int>], budget: Int) -> Int {
  faults = shown.map(numbers => {
    always = numbers.map(number => Text("{number}"))
    Fault { name: "F", remedy_id: always.join(" "), always }
  })

  known =
    Map.of(faults.flat_map(it => it.always), id => (copy id, Symptom { name: id, wording: "?" }))
  root = branch(faults, known, unmarked, budget, 20)
  faults.count(fault => review.verdict(root, fault, unmarked) is :cured)
}

// Ten faults, which each show all but one of ten symptoms, take nine questions.
test "a suggestion doesn't give up early when most faults answer yes" {
  numbers = List.filled_by(10, it => it)
  expect count_cured(numbers.map(lacking => numbers.filter(it => it != lacking)), 40) == 10
}

// Each number's bits are one fault's symptoms. Every question separates at least one more fault.
test "a suggestion cures every fault if it may ask one question fewer than there are" (
  patterns: List<u8>,
) {
  bits = List.filled_by(8, it => it)
  shown = Set.of(patterns).keys().map(pattern => bits.filter(bit => (Int(pattern) >> bit) & 1 == 1))
  expect count_cured(shown, shown.size - 1) == shown.size
}
