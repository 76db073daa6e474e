// Adding a question to a draft, and editing one.
import calls { Edit }
import test_tabs { BrowserTab, css, wait }
import server/scenarios
import ../share/catalog { Symptom }
import ../share/examples { ask, attempt, cure, support, unfinished }
import ../share/tree { Answer, Question, Step }
import ./drafts
import ./main { play }
import ./screens { add_try, score }
import ./setups { good_root, load_sample, stock }
import ./symptoms
import ./team { draft_of, engineer, new_guide, place_in, replace_step, writer }

// Returns the option that's for this symptom.
fn option_for(tab: BrowserTab, name: Str) -> Text {
  tab.texts(css("dialog option")).first_where(it => it.starts_with(name)) else panic("it's offered")
}

test "a wrong ending is mended by a question, which keeps it under one answer"
    with scenarios, test_tabs {
  play(() => {
    (ids, wendy) = (stock(engineer()), writer())
    tab = wendy.open_tab("/guides/{new_guide(wendy, ask(ids.blank, cure(ids.breaker), support))}")
    tab.click(css("button.finding"))
    expect tab.texts(css(".arrivals a")) == ["Flat batteries", "Tripped breaker"]
    expect tab.texts(css(".arrivals .badge")) == ["Wrong ending", "Right remedy"]
    tab.click("Ask a question here")
    tab.type("Symptom", "Battery icon (1 yes, 1 no)")
    expect tab.texts(css("dialog form > label:last-of-type option")) == ["Yes", "No"]
    tab.type("Move “Reset the breaker” under", "No")
    tab.click("Add question")
    expect tab.texts(css(".node .ending"))
      == ["Unfinished", "Reset the breaker", "Refer to support"]
    expect tab.texts(css(".arrivals .badge")) == ["Yes", "No"]

    tab.click("Edit question")
    tab.type("Question", "Was there a battery icon?")
    tab.click("Save")
    expect tab.texts(css("#step-y .words")) == ["Was there a battery icon?"]

    tab.click("Edit question")
    tab.type("Symptom", "No heat (1 yes, 0 no, 1 either)")
    tab.click("Save")
    expect tab.texts(css("#step-y .words")) == ["Is the heating cold?"]
    expect not tab.is_visible("Save") and tab.texts(css("#notices")).all(it => it.is_blank())
  })
}

test "a question that's asked before a try keeps it, and what follows it, under one answer"
    with scenarios, test_tabs {
  play(() => {
    (id, wendy) = (load_sample(), writer())
    tab = wendy.open_tab("/guides/{id}")
    add_try(tab, "nnnnn", "Reset the boiler (cures 1)")
    wait(1s)
    tab.click("Ask a question first")
    tab.type("Symptom", option_for(tab, "Flame icon"))
    tab.click("Add question")
    :ask(question, yes, no) =
      place_in(wendy, id, List.filled(5, Answer.no)).value.step else panic("a question was added")
    expect question.symptom_id == "flame" and yes == attempt("boiler", support) and no == unfinished
    expect score(tab) == ["7 faults", "2 faults", "2 faults", "0 faults"]
  })
}

test "a half-written question stays if its step changes kind, and its writer is stopped once"
    with scenarios, test_tabs {
  play(() => {
    (ids, wendy, will) = (stock(engineer()), writer(), writer("will"))
    id = new_guide(wendy, unfinished)
    tab = wendy.open_tab("/guides/{id}")
    tab.click("Ask a question here")
    tab.type("Symptom", "Blank screen (2 yes, 1 no)")
    his = each(attempt(ids.batteries, support), ask(ids.cold, support, support))
    replace_step(will, id, [], his)
    wait(2s)
    expect tab.value("Question") == "Is the screen blank?"
    tab.click("Add question")
    expect tab.has_text(css("body"), "has changed since") and draft_of(will, id).guide.root == his
    wait(1s)
    tab.click("Add question")
    expect draft_of(will, id).guide.root.at([:yes]) == his
  })
}

test "a question is added once, even if the reply is lost" with scenarios, test_tabs {
  play(() => {
    (_, wendy) = (stock(engineer()), writer())
    tab = wendy.open_tab("/guides/{new_guide(wendy, unfinished)}")
    tab.click("Ask a question here")
    tab.type("Symptom", "Blank screen (2 yes, 1 no)")
    tab.set_network(:lost_reply(1))
    tab.click("Add question")
    wait(1m)
    expect tab.texts(css(".node .words")) == ["Is the screen blank?", "Unfinished", "Unfinished"]
    expect not tab.is_visible("Add question")
  })
}

// ## The words that a symptom fills in

test "a question that's typed before its symptom is chosen is kept" with scenarios, test_tabs {
  play(() => {
    (_, wendy) = (stock(engineer()), writer())
    tab = wendy.open_tab("/guides/{new_guide(wendy, unfinished)}")
    tab.click("Ask a question here")
    tab.type("Question", "Has the display gone dark?")
    tab.type("Symptom", "Blank screen (2 yes, 1 no)")
    expect tab.value("Question") == "Has the display gone dark?"
  })
}

test "words that were typed first stay, as the keyboard passes one symptom for another"
    with scenarios, test_tabs {
  (smoke, usual_hint) =
    ("Is there any smoke?", "If you can, switch the heating off at the fuse box first.")
  (typed, saved) = each<((Str, Str), (Str, Str))>(
    ((smoke, "Look behind it."), (smoke, "Look behind it.")),
    ((smoke, ""), (smoke, usual_hint)),
    (("", ""), ("Can you smell burning?", usual_hint)),
  )
  play(() => {
    (id, wendy) = (load_sample(), writer())
    tab = wendy.open_tab("/guides/{id}")
    tab.click(css("#step-nnnnn"))
    tab.click("Ask a question here")
    tab.type("Question", typed.0)
    tab.type("How to check (optional)", typed.1)
    for name in ["Blank screen", "Burning smell"] { tab.type("Symptom", option_for(tab, name)) }
    expect tab.value("Question") == saved.0 and tab.value("How to check (optional)") == saved.1
    tab.click("Add question")
    expect place_in(wendy, id, List.filled(5, Answer.no)).value.step == :ask(
      Question { symptom_id: "smell", wording: saved.0, hint: saved.1 },
      support,
      unfinished,
    )
  })
}

test "a choice of symptom replaces just the words that were for another" with scenarios, test_tabs {
  (had_symptom, wording, hint) = (each(true, false), each("", "Dark?"), each("", "Look."))
  play(() => {
    (eric, wendy) = (engineer(), writer())
    for name in ["Hum", "Blank"] {
      _ = eric.send(Server.symptoms.add(Symptom { name, wording: "{name}?", hint: "{name} hint" }))
    }

    tab = wendy.open_tab("/guides/{new_guide(wendy, unfinished)}")
    tab.click("Ask a question here")
    if had_symptom { tab.type("Symptom", "Hum (0 yes, 0 no)") }
    tab.type("Question", wording)
    tab.type("How to check (optional)", hint)
    tab.type("Symptom", "Blank (0 yes, 0 no)")
    expect tab.value("Question") == if had_symptom or wording == "" { "Blank?" } else { wording }
    expect tab.value("How to check (optional)")
      == if had_symptom or hint == "" { "Blank hint" } else { hint }
  })
}

type Sign = hum | buzz
type Box = wording | hint
type Entry = choose(Sign) | choose_none | write(Box) | erase(Box)
type Entries = List<Entry> where it.size <= 8

// `meant_for` is the symptom that was chosen when the text was written or filled in.
data Words { text: Text = "", meant_for: Sign? = none }

fn usual_words(sign: Sign) -> [Words; 2] {
  [Words { text: "{sign.name}?", meant_for: sign }, Words { text: "Listen.", meant_for: sign }]
}

test "in any order of typing and choosing, only words that were meant for a symptom are replaced" (
  is_new: Bool,
  entries: Entries,
) with scenarios, test_tabs {
  set_time_limit(2m)
  play(() => {
    (eric, wendy) = (engineer(), writer())
    ids = Sign.all.map(sign => eric.send(Server.symptoms.add(Symptom {
      name: sign.name,
      wording: "{sign.name}?",
      hint: "Listen.",
    })))

    saved = Question { symptom_id: ids[0], wording: "hum?", hint: "Listen." }
    tab = wendy.open_tab("/guides/{new_guide(wendy, :ask(saved, support, support))}")
    tab.click(css("#step-"))
    tab.click(if is_new { "Ask another question first" } else { "Edit question" })
    labels: [Str] = ["Question", "How to check (optional)"]
    var chosen: Sign? = if is_new { none } else { :hum }
    var boxes = if is_new { [Words {}, Words {}] } else { usual_words(:hum) }
    for turn, entry in entries {
      match entry {
        :choose(sign) => if chosen != sign {
          tab.type("Symptom", option_for(tab, sign.name))
          chosen = sign
          for i, usual in usual_words(sign) {
            if boxes[i].text.is_blank() or boxes[i].meant_for is not none { boxes[i] = copy usual }
          }
        }
        :choose_none => {
          tab.type("Symptom", "Choose one…")
          chosen = none
        }
        :write(box) | :erase(box) => {
          text = if entry is :write(_) { "Words {turn}" } else { "" }
          tab.type(labels[Int(box)], text)
          boxes[Int(box)] = Words { text, meant_for: chosen }
        }
      }

      expect labels.map(label => tab.value(label)) == boxes.map(it => copy it.text)
    }
  })
}

// ## Rewording beside another writer

test "rewording a question keeps another writer's changes under it" with scenarios {
  play(() => {
    (ids, wendy, will) = (stock(engineer()), writer(), writer("will"))
    before = Question { symptom_id: ids.blank, wording: "Blank?" }
    after = Question { ..before, wording: "Is it blank?" }
    id = new_guide(wendy, :ask(before, unfinished, unfinished))
    replace_step(will, id, [:no], support)
    _ = wendy.send(Server.drafts.reword(id, [], Edit.of(before, after)))
    expect draft_of(wendy, id).guide.root == :ask(after, unfinished, support)
    expect will.send(Server.drafts.reword(id, [], Edit.of(before, before))) fails _
    after_no = place_in(will, id, [:no]).value.replies()
    expect will.send(Server.drafts.reword(id, after_no, Edit.of(before, before))) fails _
  })
}

test "a question under a try is reworded only while the same remedy is tried" with scenarios {
  play(() => {
    (ids, wendy) = (stock(engineer()), writer())
    before = Question { symptom_id: ids.blank, wording: "Blank?" }
    after = Question { ..before, wording: "Still blank?" }
    id = new_guide(wendy, attempt(ids.batteries, :ask(before, support, unfinished)))
    replies = place_in(wendy, id, [:no]).value.replies()
    _ = wendy.send(Server.drafts.reword(id, replies, Edit.of(before, after)))
    reworded = Step.ask(after, support, unfinished)
    expect draft_of(wendy, id).guide.root == attempt(ids.batteries, reworded)
    replace_step(wendy, id, [], attempt(ids.breaker, reworded))
    expect wendy.send(Server.drafts.reword(id, replies, Edit.of(after, before))) fails e
      and e.message.contains("removed that step")
  })
}

// Presses Save until the form has gone, and keeps what was typed if it asks.
fn insist(tab: BrowserTab) {
  for _ in 0..3 {
    wait(10s)
    if tab.is_visible("Keep mine") { tab.click("Keep mine") }
    if tab.is_visible("Save") { tab.click("Save") }
  }
}

test "new words don't land on a question that another writer has put in the old one's place"
    with scenarios, test_tabs {
  play(() => {
    (ids, wendy, will) = (stock(engineer()), writer(), writer("will"))
    id = new_guide(wendy, good_root(ids))
    tab = wendy.open_tab("/guides/{id}")
    tab.click(css("#step-y"))
    tab.click("Edit question")
    tab.type("Question", "Is there a battery icon?")
    place = place_in(will, id, [:yes])
    will.send(Server.drafts.replace(id, place, ask(ids.cold, place.value.step, support)))
    his = draft_of(will, id).guide
    insist(tab)
    expect draft_of(will, id).guide == his
    expect tab.has_text(css("body"), "Is there a battery icon?")
  })
}

// Will rewrites the guide round Wendy's question, either before she presses Save or just after.
test "new words are saved exactly when their question is still asked after the same answers"
    with scenarios, test_tabs {
  set_time_limit(2m)
  play(() => {
    (ids, wendy, will) = (stock(engineer()), writer(), writer("will"))
    id = new_guide(wendy, good_root(ids))
    tab = wendy.open_tab("/guides/{id}")
    tab.click(css("#step-y"))
    tab.click("Edit question")
    tab.type("How to check (optional)", "Look in the corner.")
    if each(true, false) {
      tab.set_network(:late_request(5s))
      tab.click("Save")
    }

    first = Question { symptom_id: each(ids.blank, ids.cold), wording: "Reworded?" }
    second = each(ask(ids.icon, support, support), ask(ids.cold, support, support), support)
    replace_step(will, id, [], :ask(first, second, support))
    tab.set_network(:ok)
    insist(tab)

    expected = if first.symptom_id == ids.blank
        and second is :ask(question, yes, no)
        and question.symptom_id == ids.icon {
      Step.ask(Question { ..question, hint: "Look in the corner." }, yes, no)
    } else {
      copy second
    }

    expect draft_of(will, id).guide.root == :ask(first, expected, support)
  })
}
