import ./examples {
  ask, by_name, cure, flat, good_guide, SmallFault, SmallGuide, support, tripped, unfinished,
  wrong_mode,
}

fn findings(root: Step, faults: [Fault]) -> List<(Text, Finding)> {
  stops(root, by_name(faults)).filter_map(stop => stop.finding.map(it => (stop.id, it)))
}

test "a good guide has no findings, and each step knows the faults that reach it" {
  faults = [flat, tripped, wrong_mode]
  expect findings(good_guide(), faults).is_empty()
  expect stops(good_guide(), by_name(faults)).map(it => "{it.id}: {it.fault_ids.join(", ")}") == [
    ": flat, tripped, wrong mode",
    "y: flat, tripped",
    "yy: flat",
    "yn: tripped",
    "n: wrong mode",
  ]
}

test "a wrong ending names just the faults that it's wrong for" {
  expect findings(ask("blank", cure("batteries"), unfinished), [flat, tripped, wrong_mode])
    == [("y", :wrong_ending(["tripped"])), ("n", :unfinished)]
}

test "a question is pointless if it has been asked, or both answers end alike" {
  expect findings(ask("cold", ask("cold", support, cure("batteries")), support), [flat, tripped])
    == [("y", :pointless(:already_asked))]
  expect findings(ask("icon", support, support), [flat, tripped])
    == [("", :pointless(:same_either_way))]
  expect findings(ask("icon", unfinished, unfinished), [flat, tripped])
    .all(it => it.1 is :unfinished)
}

test "a question is pointless if it separates none of the faults that reach it" {
  expect findings(ask("blank", support, cure("heat")), [flat, tripped])
    == [("", :pointless(:same_answer(:yes))), ("n", :untested)]
  expect findings(ask("icon", cure("heat"), support), [tripped, wrong_mode])
    == [("", :pointless(:same_answer(:no))), ("y", :untested)]
  expect findings(ask("cold", support, cure("batteries")), [flat])
    == [("", :pointless(:all_go_both_ways))]
}

test "a question is pointless if the faults that it separates need the same remedy" {
  leaked = Fault { name: "leaked", remedy_id: "batteries", always: ["blank"] }
  expect findings(ask("icon", cure("batteries"), support), [flat, leaked])
    == [("", :pointless(:same_cure))]
}

test "a fault's verdict is that of its worst ending" {
  expect verdict(ask("cold", cure("batteries"), cure("batteries")), flat) == :cured
  expect verdict(ask("cold", cure("batteries"), support), flat) == :referred
  expect verdict(ask("cold", unfinished, support), flat) == :stranded
  expect verdict(ask("cold", unfinished, cure("heat")), flat) == :misled
}

test "there's a finding that stops a guide exactly when it can't be published" (
  guide: SmallGuide,
  small: List<SmallFault>,
) {
  (root, faults) = (guide.step(), examples.numbered(small))
  is_stopped = stops(root, faults).any(stop => stop.finding?.stops_publishing() == true)
  expect is_stopped != walk.can_publish(root, faults.values())
}

test "the workshop lists just the cautions that customers see" (
  guide: SmallGuide,
  small: List<SmallFault>,
) {
  (root, faults) = (guide.step(), examples.numbered(small).values())
  expect cautioned_paths(root, faults)
    == root.paths().filter(it => walk.needs_caution(root, it, faults))
}

// A plain model: every step that the fault can reach, by its path.
fn visits(guide: SmallGuide, fault: SmallFault, path: Str) -> List<(Text, SmallGuide)> {
  var found: List<(Text, SmallGuide)> = [(Text(path), copy guide)]
  :asks(sign, yes, no) = guide else return found
  shown = match sign {
    :blank => fault.blank
    :icon => fault.icon
    :cold => fault.cold
  }

  if shown is not :never_shown { found += visits(yes, fault, "{path}y") }
  if shown is not :always { found += visits(no, fault, "{path}n") }
  found
}

fn is_wrong(step: SmallGuide, fault: SmallFault) -> Bool { step is :cures(it) and fault.cure != it }

test "each step names all the faults that reach it, and all that it's wrong for" (
  guide: SmallGuide,
  small: List<SmallFault>,
) {
  found = stops(guide.step(), examples.numbered(small))
  visited = small.map(fault => visits(guide, fault, ""))
  expect visited.all(steps => steps.all(((path, _)) => found.count(it => it.id == path) == 1))
  for stop in found {
    var arrivals = List<Text>(), misled = List<Text>()
    for i, fault in small {
      (_, step) = visited[i].first_where(((path, _)) => path == stop.id) else continue
      arrivals.push("{i}")
      if is_wrong(step, fault) { misled.push("{i}") }
    }

    expect stop.fault_ids == arrivals
    expect (if stop.finding is some(:wrong_ending(ids)) { copy ids } else { [] }) == misled
  }
}

test "a step is untested exactly if it's a remedy that no fault visits" (
  guide: SmallGuide,
  small: List<SmallFault>,
) {
  // This fault visits every step.
  vague = SmallFault { cure: none, blank: :sometimes, icon: :sometimes, cold: :sometimes }
  visited = small.flat_map(fault => visits(guide, fault, "")).map(it => it.0)
  expected = visits(guide, vague, "")
    .filter(((path, step)) => step is :cures(_) and not visited.has(path))
    .map(it => it.0)

  (root, faults) = (guide.step(), examples.numbered(small))
  expect stops(root, faults).filter(it => it.finding is some(:untested)).map(it => it.id)
    == expected
  expect walk.untested_paths(root, faults.values()).map(path => tree.letters(path)) == expected
}

test "a fault is counted under the worst of the endings that it can reach" (
  guide: SmallGuide,
  fault: SmallFault,
) {
  steps = visits(guide, fault, "").map(it => it.1)
  expected: Verdict = if steps.any(step => is_wrong(step, fault)) {
    :misled
  } else if steps.has(:stops) {
    :stranded
  } else if steps.has(:refers) {
    :referred
  } else {
    :cured
  }

  expect verdict(guide.step(), fault.fault()) == expected
}
