import ./examples {
  all_safe, ask, attempt, by_name, cure, Cure, flat, good_guide, marking, SmallFault, SmallGuide,
  support, tripped, unfinished, wrong_mode,
}

fn findings(root: Step, faults: [Fault]) -> List<(Text, Finding)> {
  stops(root, by_name(faults), all_safe).filter_map(stop => stop.finding.map(it => (stop.id, it)))
}

test "a good guide has no findings, and each step knows the faults that reach it" {
  faults = [flat, tripped, wrong_mode]
  expect findings(good_guide(), faults).is_empty()
  expect stops(good_guide(), by_name(faults), all_safe)
      .map(it => "{it.id}: {it.fault_ids.join(", ")}")
    == [
      ": flat, tripped, wrong mode",
      "y: flat, tripped",
      "yy: flat",
      "yn: tripped",
      "n: wrong mode",
    ]
}

test "a wrong ending names just the faults that it's wrong for" {
  expect findings(ask("blank", cure("batteries"), unfinished), [flat, tripped, wrong_mode])
    == [("y", :wrong(["tripped"])), ("n", :unfinished)]
}

test "a question is pointless if it has been asked, or both answers end alike" {
  expect findings(ask("cold", ask("cold", support, cure("batteries")), support), [flat, tripped])
    == [("y", :pointless(:already_asked))]
  expect findings(ask("icon", support, support), [flat, tripped])
    == [("", :pointless(:same_either_way))]
  expect findings(ask("icon", unfinished, unfinished), [flat, tripped])
    .all(it => it.1 is :unfinished)
}

test "a question is pointless if it separates none of the faults that reach it" {
  expect findings(ask("blank", support, cure("heat")), [flat, tripped])
    == [("", :pointless(:same_answer(:yes))), ("n", :untested)]
  expect findings(ask("icon", cure("heat"), support), [tripped, wrong_mode])
    == [("", :pointless(:same_answer(:no))), ("y", :untested)]
  expect findings(ask("cold", support, cure("batteries")), [flat])
    == [("", :pointless(:all_go_both_ways))]
}

test "a question is pointless if the faults that it separates need the same remedy" {
  leaked = Fault { name: "leaked", remedy_id: "batteries", always: ["blank"] }
  expect findings(ask("icon", cure("batteries"), support), [flat, leaked])
    == [("", :pointless(:same_cure))]
}

test "a question after a try is judged by the faults that are left" {
  root = attempt("batteries", ask("icon", support, cure("breaker")))
  expect findings(root, [flat, tripped]) == [("n", :pointless(:same_answer(:no)))]
}

test "a fault's verdict is that of its worst ending" {
  expect verdict(ask("cold", cure("batteries"), cure("batteries")), flat, all_safe) == :cured
  expect verdict(ask("cold", cure("batteries"), support), flat, all_safe) == :referred
  expect verdict(ask("cold", unfinished, support), flat, all_safe) == :stranded
  expect verdict(ask("cold", unfinished, cure("heat")), flat, all_safe) == :misled
}

test "there's a finding that stops a guide exactly when it can't be published" (
  guide: SmallGuide,
  small: List<SmallFault>,
  safe: List<Cure>,
) {
  (root, faults) = (guide.step(), examples.numbered(small))
  is_stopped =
    stops(root, faults, marking(safe)).any(stop => stop.finding?.stops_publishing() == true)
  expect is_stopped != walk.can_publish(root, faults.values(), marking(safe))
}

test "the workshop lists just the cautions that customers see" (
  guide: SmallGuide,
  small: List<SmallFault>,
  safe: List<Cure>,
) {
  (root, faults) = (guide.step(), examples.numbered(small).values())
  expect cautioned_paths(root, faults, marking(safe))
    == root.paths().filter(it => walk.needs_caution(root, it, faults, marking(safe)))
}

test "a finished guide's cautions are at its wrong steps, and for the same faults" (
  guide: SmallGuide,
  small: List<SmallFault>,
  safe: List<Cure>,
) {
  (root, faults, remedies) = (finished(guide.step()), examples.numbered(small), marking(safe))
  wrong = stops(root, faults, remedies).filter_map(it => if it.finding is some(:wrong(ids)) {
    (it.place.path(), copy ids)
  } else {
    none
  })

  expect wrong == cautioned_paths(root, faults.values(), remedies)
    .map(path => (copy path, misled_ids(root, path, faults, remedies)))
}

// Refers each unfinished branch to support.
fn finished(step: Step) -> Step {
  match step {
    :ask(question, yes, no) => :ask(question, finished(yes), finished(no))
    :attempt(id, next) => :attempt(id, finished(next))
    :end(:unfinished) => support
    :end(_) => step
  }
}

// A plain model: every step that the fault can reach, by its path.
fn visits(guide: SmallGuide, fault: SmallFault, path: Str) -> List<(Text, SmallGuide)> {
  var found: List<(Text, SmallGuide)> = [(Text(path), copy guide)]
  if guide is :tries(remedy, next) and fault.cure != remedy {
    found += visits(next, fault, "{path}n")
  }

  :asks(sign, yes, no) = guide else return found
  shown = match sign {
    :blank => fault.blank
    :icon => fault.icon
    :cold => fault.cold
  }

  if shown is not :never_shown { found += visits(yes, fault, "{path}y") }
  if shown is not :always { found += visits(no, fault, "{path}n") }
  found
}

fn is_wrong(step: SmallGuide, fault: SmallFault, safe: [Cure]) -> Bool {
  match step {
    :cures(it) => fault.cure != it
    :tries(it, _) => fault.cure != it and (not safe.has(it) or fault.is_dangerous)
    else => false
  }
}

test "each step names all the faults that reach it, and all that it's wrong for" (
  guide: SmallGuide,
  small: List<SmallFault>,
  safe: List<Cure>,
) {
  found = stops(guide.step(), examples.numbered(small), marking(safe))
  visited = small.map(fault => visits(guide, fault, ""))
  expect visited.all(steps => steps.all(((path, _)) => found.count(it => it.id == path) == 1))
  for stop in found {
    var arrivals = List<Text>(), misled = List<Text>()
    for i, fault in small {
      (_, step) = visited[i].first_where(((path, _)) => path == stop.id) else continue
      arrivals.push("{i}")
      if is_wrong(step, fault, safe) { misled.push("{i}") }
    }

    expect stop.fault_ids == arrivals
    expect (if stop.finding is some(:wrong(ids)) { copy ids } else { [] }) == misled
  }
}

test "the untested steps are the remedies that no fault visits, and the harmless tries that cure none" (
  guide: SmallGuide,
  small: List<SmallFault>,
  safe: List<Cure>,
) {
  // This fault visits every step.
  vague = SmallFault {
    cure: none,
    blank: :sometimes,
    icon: :sometimes,
    cold: :sometimes,
    is_dangerous: false,
  }

  var expected = List<Text>()
  for (path, step) in visits(guide, vague, "") {
    visitors = small.filter(fault => visits(guide, fault, "").any(it => it.0 == path))
    is_untested = match step {
      :cures(_) => visitors.is_empty()
      :tries(remedy, _) => visitors.all(it => it.cure != remedy and not is_wrong(step, it, safe))
      else => false
    }

    if is_untested { expected.push(path) }
  }

  (root, faults) = (guide.step(), examples.numbered(small))
  expect stops(root, faults, marking(safe))
      .filter(it => it.finding is some(:untested))
      .map(it => it.id)
    == expected
  expect walk.untested_paths(root, faults.values(), marking(safe)).map(path => tree.letters(path))
    == expected
}

test "a fault is counted under the worst of the endings that it can reach" (
  guide: SmallGuide,
  fault: SmallFault,
  safe: List<Cure>,
) {
  steps = visits(guide, fault, "").map(it => it.1)
  expected: Verdict = if steps.any(step => is_wrong(step, fault, safe)) {
    :misled
  } else if steps.has(:stops) {
    :stranded
  } else if steps.has(:refers) {
    :referred
  } else {
    :cured
  }

  expect verdict(guide.step(), fault.fault(), marking(safe)) == expected
}

test "a fault may be cured exactly if it visits its own remedy" (
  guide: SmallGuide,
  fault: SmallFault,
) {
  expect may_be_cured(guide.step(), fault.fault()) == visits(guide, fault, "")
    .any(it => it.1 is :cures(own) | :tries(own, _) and fault.cure == own)
}

test "a try cures its own faults, and lets another go on unless it's wrong for it" (
  tried: Cure,
  small: List<SmallFault>,
  safe: List<Cure>,
) {
  var cured = List<Text>()
  for i, fault in small {
    expected: TryEffect = if fault.cure == tried {
      :cures
    } else if is_wrong(:tries(tried, :refers), fault, safe) {
      :wrong
    } else {
      :lets_go_on
    }

    expect try_effect(tried.name, fault.fault(), marking(safe)) == expected
    if expected is :cures and fault.blank is not :never_shown { cured.push("{i}") }
  }

  (root, faults) = (ask("blank", attempt(tried.name, support), support), examples.numbered(small))
  expect stops(root, faults, marking(safe))[1].cured_ids(tried.name, faults) == cured
}
