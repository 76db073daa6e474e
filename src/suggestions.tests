// What "Suggest the rest" does to a draft. share/suggest.tests has which steps it chooses.
import sim { always }
import test_tabs { css, wait }
import server/scenarios
import ../share/examples { ask, attempt, support, unfinished }
import ../share/fault { Fault }
import ./main { play }
import ./screens { publish_on, score }
import ./setups { bushy, load_sample, stock }
import ./team {
  add_fault, add_remedy, add_symptom, draft_of, engineer, mark_dangerous, new_guide, writer,
}

test "a suggestion finishes a branch, and leaves the rest alone" with scenarios, test_tabs {
  play(() => {
    (ids, wendy) = (stock(engineer()), writer())
    tab = wendy.open_tab("/guides/{new_guide(wendy, ask(ids.blank, unfinished, support))}")
    tab.click(css("#step-y"))
    tab.click("Suggest the rest")
    expect tab.texts(css("#step-y .words")) == ["Did you see a battery icon?"]
    expect tab.texts(css(".node .ending"))
      == ["New batteries", "Reset the breaker", "Refer to support"]
    expect tab.is_enabled("Publish")
    tab.click(css("#step-n"))
    tab.click("Suggest the rest")
    expect tab.texts(css("#step-n .ending")) == ["Switch to Heat"]
    wait(1s)
    tab.click("Suggest the rest")
    expect tab.is_visible("There's nothing better to suggest for this ending.")
  })
}

test "a suggestion uses only the room that's left in the guide" with scenarios, test_tabs {
  play(() => {
    (ids, wendy) = (stock(engineer()), writer())

    // Every fault gets to the last step, where it would take two questions to cure all three.
    hum = add_symptom(engineer("eva"), "Hum", "Hum?")
    id = new_guide(wendy, ask(hum, bushy(hum, 198), unfinished))
    tab = wendy.open_tab("/guides/{id}")
    tab.click(css("#step-n"))
    tab.click("Suggest the rest")
    root = draft_of(wendy, id).guide.root
    expect root.is_finished() and root.question_count() == 200
  })
}

// Each number's bits are one fault's symptoms, so curing them all would take 62 questions.
test "a suggestion has at most 40 questions, and refers the faults that are left"
    with scenarios, test_tabs {
  set_time_limit(2m)
  play(() => {
    (eric, wendy) = (engineer(), writer())
    bits = List.filled_by(6, it => it)
    symptom_ids = bits.map(bit => add_symptom(eric, "Symptom {bit}", "{bit}?"))
    for number in 1..=63 {
      always = bits.filter(bit => (number >> bit) & 1 == 1).map(bit => copy symptom_ids[bit])
      remedy_id = add_remedy(eric, "Remedy {number}")
      _ = add_fault(eric, Fault { name: "Fault {number}", remedy_id, always })
    }

    id = new_guide(wendy, unfinished)
    tab = wendy.open_tab("/guides/{id}")
    tab.click("Suggest the rest")
    expect draft_of(wendy, id).guide.root.question_count() == 39
    expect score(tab) == ["25 faults", "38 faults", "0 faults", "0 faults"]
    publish_on(tab)
    expect tab.is_visible("Live: edition 1")
  })
}

test "a suggestion tries the boiler's reset, unless its look-alike is dangerous"
    with scenarios, test_tabs {
  (is_dangerous, tries, right, referred) = each<(Bool, List<Text>, Str, Str)>(
    (false, ["Try: Reset the boiler"], "9 faults", "2 faults"),
    (true, [], "8 faults", "3 faults"),
  )
  play(() => {
    (id, wendy) = (load_sample(), writer())
    mark_dangerous(engineer(), "Failed relay", is_dangerous)
    tab = wendy.open_tab("/guides/{id}")
    tab.click(css("#step-nnnnn"))
    tab.click("Suggest the rest")
    expect tab.texts(css(".node.attempt .words")) == tries and tab.is_enabled("Publish")
    expect score(tab) == [right, referred, "0 faults", "0 faults"]
    root = draft_of(wendy, id).guide.root
    expect root.paths().count(it => root.at(it) == attempt("boiler", support)) == tries.size
  })
}
