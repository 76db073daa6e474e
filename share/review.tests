import ./examples {
  ask, by_name, cure, flat, good_guide, SmallFault, SmallGuide, support, tripped, unfinished,
  wrong_mode,
}

fn findings(root: Step, faults: [Fault]) -> List<(Text, Finding)> {
  stops(root, by_name(faults)).filter_map(stop => stop.finding.map(it => (stop.id, it)))
}

test "a good guide has no findings, and each step knows the faults that reach it" {
  faults = [flat, tripped, wrong_mode]
  expect findings(good_guide(), faults).is_empty()
  expect stops(good_guide(), by_name(faults)).map(it => "{it.id}: {it.fault_ids.join(", ")}") == [
    ": flat, tripped, wrong mode",
    "y: flat, tripped",
    "yy: flat",
    "yn: tripped",
    "n: wrong mode",
  ]
}

test "a wrong ending names just the faults that it's wrong for" {
  expect findings(ask("blank", cure("batteries"), unfinished), [flat, tripped, wrong_mode])
    == [("y", :wrong_ending(["tripped"])), ("n", :unfinished)]
}

test "a question is pointless if it has been asked, or both answers end alike" {
  expect findings(ask("cold", ask("cold", support, cure("batteries")), support), [flat, tripped])
    == [("y", :pointless(:already_asked))]
  expect findings(ask("icon", support, support), [flat, tripped])
    == [("", :pointless(:same_either_way))]
  expect findings(ask("icon", unfinished, unfinished), [flat, tripped])
    .all(it => it.1 is :unfinished)
}

test "a question is pointless if it separates none of the faults that reach it" {
  expect findings(ask("blank", support, cure("heat")), [flat, tripped])
    == [("", :pointless(:same_answer(:yes)))]
  expect findings(ask("icon", cure("heat"), support), [tripped, wrong_mode])
    == [("", :pointless(:same_answer(:no)))]
  expect findings(ask("cold", support, cure("batteries")), [flat])
    == [("", :pointless(:all_go_both_ways))]
}

test "a question is pointless if the faults that it separates need the same remedy" {
  leaked = Fault { name: "leaked", remedy_id: "batteries", always: ["blank"] }
  expect findings(ask("icon", cure("batteries"), support), [flat, leaked])
    == [("", :pointless(:same_cure))]
}

test "a fault's verdict is that of its worst ending" {
  expect verdict(ask("cold", cure("batteries"), cure("batteries")), flat) == :cured
  expect verdict(ask("cold", cure("batteries"), support), flat) == :referred
  expect verdict(ask("cold", unfinished, support), flat) == :stranded
  expect verdict(ask("cold", unfinished, cure("heat")), flat) == :misled
}

test "there's a finding that stops a guide exactly when it can't be published" (
  guide: SmallGuide,
  small: List<SmallFault>,
) {
  (root, faults) = (guide.step(), examples.numbered(small))
  is_stopped = stops(root, faults).any(stop => stop.finding?.stops_publishing() == true)
  expect is_stopped != walk.can_publish(root, faults.values())
}

test "the workshop lists just the cautions that customers see" (
  guide: SmallGuide,
  small: List<SmallFault>,
) {
  (root, faults) = (guide.step(), examples.numbered(small).values())
  expect cautioned_paths(root, faults)
    == root.paths().filter(it => walk.needs_caution(root, it, faults))
}
