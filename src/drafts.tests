import test_tabs { becomes_true, BrowserTab, css, wait }
import server/scenarios
import ../share/catalog { Symptom }
import ../share/examples { ask, attempt, cure, support, unfinished }
import ../share/tree { Answer }
import ./main { play }
import ./remedies
import ./screens { choose_removal, score }
import ./setups { bushy, good_root, load_sample, stock }
import ./symptoms
import ./team {
  add_remedy, add_symptom, draft_of, engineer, mark_dangerous, new_guide, place_in, replace_step,
  writer,
}

test "two writers who work on different branches keep both changes" with scenarios {
  play(() => {
    (ids, wendy, will) = (stock(engineer()), writer(), writer("will"))
    id = new_guide(wendy, ask(ids.blank, unfinished, unfinished))
    (hers, his) = (place_in(wendy, id, [:yes]), place_in(will, id, [:no]))
    wendy.send(Server.drafts.replace(id, hers, support))
    will.send(Server.drafts.replace(id, his, cure(ids.heat_mode)))
    expect draft_of(wendy, id).guide.root == ask(ids.blank, support, cure(ids.heat_mode))
  })
}

test "a step isn't replaced if it, or the way to it, has changed" with scenarios {
  play(() => {
    (ids, wendy, will) = (stock(engineer()), writer(), writer("will"))
    id = new_guide(wendy, ask(ids.blank, unfinished, unfinished))
    hers = place_in(wendy, id, [:yes])
    his = each(ask(ids.blank, support, unfinished), ask(ids.cold, unfinished, unfinished), support)
    replace_step(will, id, [], his)
    expect wendy.send(Server.drafts.replace(id, hers, cure(ids.breaker))) fails e
      and (e.message.contains("changed since you saw it") or e.message.contains("has removed"))
    expect draft_of(wendy, id).guide.root == his
  })
}

test "rewording a question keeps another writer's changes under it" with scenarios {
  play(() => {
    (ids, wendy, will) = (stock(engineer()), writer(), writer("will"))
    before = Question { symptom_id: ids.blank, wording: "Blank?" }
    after = Question { ..before, wording: "Is it blank?" }
    id = new_guide(wendy, :ask(before, unfinished, unfinished))
    replace_step(will, id, [:no], support)
    _ = wendy.send(Server.drafts.reword(id, [], Edit.of(before, after)))
    expect draft_of(wendy, id).guide.root == :ask(after, unfinished, support)
    expect will.send(Server.drafts.reword(id, [], Edit.of(before, before))) fails _
    after_no = place_in(will, id, [:no]).value.replies()
    expect will.send(Server.drafts.reword(id, after_no, Edit.of(before, before))) fails _
  })
}

test "a guide can ask 20 questions in a row, and no more" with scenarios {
  play(() => {
    (ids, wendy) = (stock(engineer()), writer())
    var root = copy support
    for _ in 0..20 { root = ask(ids.blank, root, support) }
    id = new_guide(wendy, root)
    scenarios.kill()
    scenarios.start([])
    expect draft_of(wendy, id).guide.root == root
    longer = ask(ids.cold, root, support)
    expect replace_step(wendy, id, [], longer) fails e
      and e.message == "A guide can have 200 questions, and ask 20 in a row."
  })
}

test "a path of 19 questions can take one try, and not a second" with scenarios {
  play(() => {
    (ids, wendy) = (stock(engineer()), writer())
    var root = copy support
    for _ in 0..19 { root = ask(ids.blank, root, support) }
    id = new_guide(wendy, root)
    path = List.filled(each(0, 7, 19), Answer.yes)
    place = place_in(wendy, id, path)
    wendy.send(Server.drafts.replace(id, place, attempt(ids.batteries, place.value.step)))
    tried = place_in(wendy, id, path)
    expect wendy.send(
      Server.drafts.replace(id, tried, attempt(ids.breaker, tried.value.step))
    ) fails e and e.message == "A guide can have 200 questions, and ask 20 in a row."
  })
}

test "a guide can have 200 questions, and no more" with scenarios {
  play(() => {
    (ids, wendy) = (stock(engineer()), writer())
    id = new_guide(wendy, bushy(ids.blank, 200))
    expect replace_step(wendy, id, [], bushy(ids.blank, 201)) fails e
      and e.message == "A guide can have 200 questions, and ask 20 in a row."
  })
}

test "a try is one of a guide's 200 questions" with scenarios {
  play(() => {
    (ids, wendy) = (stock(engineer()), writer())
    _ = new_guide(wendy, attempt(ids.batteries, bushy(ids.blank, 199)))
    expect wendy.send(Server.guides.list())[0].question_count == 200
    expect new_guide(wendy, attempt(ids.batteries, bushy(ids.blank, 200))) fails e
      and e.message == "A guide can have 200 questions, and ask 20 in a row."
  })
}

test "a draft can't use what's been deleted, and what it uses can't be deleted" with scenarios {
  play(() => {
    (eric, wendy) = (engineer(), writer())
    (symptom_id, remedy_id) = (add_symptom(eric, "Hum", "Hum?"), add_remedy(eric, "Tap it"))
    id = new_guide(wendy, ask(symptom_id, cure(remedy_id), support))
    symptom = Seen.of(eric.send(Server.symptoms.list())[0])
    remedy = Seen.of(eric.send(Server.remedies.list())[0])
    expect eric.send(Server.symptoms.delete(symptom)) fails e and e.message.contains("“No heat”")
    expect eric.send(Server.remedies.delete(remedy)) fails e and e.message.contains("“No heat”")

    replace_step(wendy, id, [], support)
    eric.send(Server.remedies.delete(remedy))
    expect replace_step(wendy, id, [], cure(remedy_id)) fails e
      and e.message.contains("deleted a remedy")
  })
}

test "an engineer can read a draft, but can't change it" with scenarios {
  play(() => {
    eric = engineer()
    id = new_guide(writer(), support)
    expect replace_step(eric, id, [], unfinished) fails e
      and e.message == "Only a writer can change a guide."
    expect eric.send(Server.guides.delete(Seen.of(draft_of(eric, id)))) fails e
      and e.kind is :forbidden
  })
}

// ## Through the page

test "a writer builds a guide from nothing" with scenarios, test_tabs {
  play(() => {
    _ = stock(engineer())
    tab = writer().open_tab("/guides")
    tab.click("New guide")
    tab.type("Title", "No heat")
    tab.click("Start writing")
    tab.click("Ask a question here")
    tab.type("Symptom", "No heat (2 yes, 0 no, 1 either)")
    tab.type("Symptom", "Blank screen (2 yes, 1 no)")
    expect tab.value("Question") == "Is the screen blank?"
    tab.click("Add question")
    tab.click(css("#step-n"))
    tab.type("Ending", "Switch to Heat")
    tab.click("End here")
    tab.click(css("#step-y"))
    tab.click("End here")
    expect tab.texts(css(".node .words"))
      == ["Is the screen blank?", "Refer to support", "Switch to Heat"]
    expect score(tab) == ["1 fault", "2 faults", "0 faults", "0 faults"]
  })
}

test "a wrong ending is mended by a question, which keeps it under one answer"
    with scenarios, test_tabs {
  play(() => {
    (ids, wendy) = (stock(engineer()), writer())
    tab = wendy.open_tab("/guides/{new_guide(wendy, ask(ids.blank, cure(ids.breaker), support))}")
    tab.click(css("button.finding"))
    expect tab.texts(css(".arrivals a")) == ["Flat batteries", "Tripped breaker"]
    expect tab.texts(css(".arrivals .badge")) == ["Wrong ending", "Right remedy"]
    tab.click("Ask a question here")
    tab.type("Symptom", "Battery icon (1 yes, 1 no)")
    expect tab.texts(css("dialog form > label:last-of-type option")) == ["Yes", "No"]
    tab.type("Move “Reset the breaker” under", "No")
    tab.click("Add question")
    expect tab.texts(css(".node .ending"))
      == ["Unfinished", "Reset the breaker", "Refer to support"]
    expect tab.texts(css(".arrivals .badge")) == ["Yes", "No"]

    tab.click("Edit question")
    tab.type("Question", "Was there a battery icon?")
    tab.click("Save")
    expect tab.texts(css("#step-y .words")) == ["Was there a battery icon?"]

    tab.click("Edit question")
    tab.type("Symptom", "No heat (1 yes, 0 no, 1 either)")
    tab.click("Save")
    expect tab.texts(css("#step-y .words")) == ["Is the heating cold?"]
    expect not tab.is_visible("Save") and tab.texts(css("#notices")).all(it => it.is_blank())
  })
}

test "a question that's typed before its symptom is chosen is kept" with scenarios, test_tabs {
  play(() => {
    (_, wendy) = (stock(engineer()), writer())
    tab = wendy.open_tab("/guides/{new_guide(wendy, unfinished)}")
    tab.click("Ask a question here")
    tab.type("Question", "Has the display gone dark?")
    tab.type("Symptom", "Blank screen (2 yes, 1 no)")
    expect tab.value("Question") == "Has the display gone dark?"
  })
}

// Returns the option that's for this symptom.
fn option_for(tab: BrowserTab, name: Str) -> Text {
  tab.texts(css("dialog option")).first_where(it => it.starts_with(name)) else panic("it's offered")
}

test "words that were typed first stay, as the keyboard passes one symptom for another"
    with scenarios, test_tabs {
  (smoke, usual_hint) =
    ("Is there any smoke?", "If you can, switch the heating off at the fuse box first.")
  (typed, saved) = each<((Str, Str), (Str, Str))>(
    ((smoke, "Look behind it."), (smoke, "Look behind it.")),
    ((smoke, ""), (smoke, usual_hint)),
    (("", ""), ("Can you smell burning?", usual_hint)),
  )
  play(() => {
    (id, wendy) = (load_sample(), writer())
    tab = wendy.open_tab("/guides/{id}")
    tab.click(css("#step-nnnnn"))
    tab.click("Ask a question here")
    tab.type("Question", typed.0)
    tab.type("How to check (optional)", typed.1)
    for name in ["Blank screen", "Burning smell"] { tab.type("Symptom", option_for(tab, name)) }
    expect tab.value("Question") == saved.0 and tab.value("How to check (optional)") == saved.1
    tab.click("Add question")
    expect place_in(wendy, id, List.filled(5, Answer.no)).value.step == :ask(
      Question { symptom_id: "smell", wording: saved.0, hint: saved.1 },
      support,
      unfinished,
    )
  })
}

test "a choice of symptom replaces just the words that were for another" with scenarios, test_tabs {
  (had_symptom, wording, hint) = (each(true, false), each("", "Dark?"), each("", "Look."))
  play(() => {
    (eric, wendy) = (engineer(), writer())
    for name in ["Hum", "Blank"] {
      _ = eric.send(Server.symptoms.add(Symptom { name, wording: "{name}?", hint: "{name} hint" }))
    }

    tab = wendy.open_tab("/guides/{new_guide(wendy, unfinished)}")
    tab.click("Ask a question here")
    if had_symptom { tab.type("Symptom", "Hum (0 yes, 0 no)") }
    tab.type("Question", wording)
    tab.type("How to check (optional)", hint)
    tab.type("Symptom", "Blank (0 yes, 0 no)")
    expect tab.value("Question") == if had_symptom or wording == "" { "Blank?" } else { wording }
    expect tab.value("How to check (optional)")
      == if had_symptom or hint == "" { "Blank hint" } else { hint }
  })
}

type Sign = hum | buzz
type Box = wording | hint
type Entry = choose(Sign) | choose_none | write(Box) | erase(Box)
type Entries = List<Entry> where it.size <= 8

// `meant_for` is the symptom that was chosen when the text was written or filled in.
data Words { text: Text = "", meant_for: Sign? = none }

fn usual_words(sign: Sign) -> [Words; 2] {
  [Words { text: "{sign.name}?", meant_for: sign }, Words { text: "Listen.", meant_for: sign }]
}

test "in any order of typing and choosing, only words that were meant for a symptom are replaced" (
  is_new: Bool,
  entries: Entries,
) with scenarios, test_tabs {
  set_time_limit(2m)
  play(() => {
    (eric, wendy) = (engineer(), writer())
    ids = Sign.all.map(sign => eric.send(Server.symptoms.add(Symptom {
      name: sign.name,
      wording: "{sign.name}?",
      hint: "Listen.",
    })))

    saved = Question { symptom_id: ids[0], wording: "hum?", hint: "Listen." }
    tab = wendy.open_tab("/guides/{new_guide(wendy, :ask(saved, support, support))}")
    tab.click(css("#step-"))
    tab.click(if is_new { "Ask another question first" } else { "Edit question" })
    labels: [Str] = ["Question", "How to check (optional)"]
    var chosen: Sign? = if is_new { none } else { :hum }
    var boxes = if is_new { [Words {}, Words {}] } else { usual_words(:hum) }
    for turn, entry in entries {
      match entry {
        :choose(sign) => if chosen != sign {
          tab.type("Symptom", option_for(tab, sign.name))
          chosen = sign
          for i, usual in usual_words(sign) {
            if boxes[i].text.is_blank() or boxes[i].meant_for is not none { boxes[i] = copy usual }
          }
        }
        :choose_none => {
          tab.type("Symptom", "Choose one…")
          chosen = none
        }
        :write(box) | :erase(box) => {
          text = if entry is :write(_) { "Words {turn}" } else { "" }
          tab.type(labels[Int(box)], text)
          boxes[Int(box)] = Words { text, meant_for: chosen }
        }
      }

      expect labels.map(label => tab.value(label)) == boxes.map(it => copy it.text)
    }
  })
}

test "a question is removed, and that can be undone" with scenarios, test_tabs {
  play(() => {
    (ids, wendy) = (stock(engineer()), writer())
    id = new_guide(wendy, good_root(ids))
    tab = wendy.open_tab("/guides/{id}")
    (choice, kept) = each(
      ("Keep what follows Yes", "New batteries"),
      ("Keep what follows No", "Reset the breaker"),
      ("Keep neither", "Unfinished"),
    )
    choose_removal(tab, "y", choice)
    expect tab.texts(css(".node .ending")) == [kept, "Switch to Heat"]
    tab.click("Undo")
    expect draft_of(wendy, id).guide.root == good_root(ids)
  })
}

// The sample's guide has 7 questions. The second has 2 under its Yes, and 3 under its No.
test "a writer is asked first exactly if other questions would go too" with scenarios, test_tabs {
  (step_id, choice, going) = each(
    ("", "Keep neither", 7),
    ("", "Keep what follows No", 1),
    ("n", "Keep what follows No", 3),
    ("n", "Keep what follows Yes", 4),
    ("ny", "Keep neither", 2),
  )
  play(() => {
    (id, wendy) = (load_sample(), writer())
    before = draft_of(wendy, id)
    tab = wendy.open_tab("/guides/{id}")
    choose_removal(tab, step_id, choice)
    if going > 1 {
      expect tab.texts(css("dialog h2")) == ["Remove {going} questions?"]
      tab.click("Cancel")
      expect draft_of(wendy, id) == before and not tab.is_visible("Undo")
      choose_removal(tab, step_id, choice)
      tab.click("Remove {going} questions")
    }

    expect draft_of(wendy, id).guide.root.question_count() == 7 - going
    tab.click("Undo")
    expect draft_of(wendy, id) == before
  })
}

// Will adds a question under Wendy's or above it, or removes hers or the whole draft. Her page may
// or may not have heard by the time that she confirms.
test "confirming removes nothing if another writer has changed the step" with scenarios, test_tabs {
  has_heard = each(true, false)
  play(() => {
    (id, wendy, will) = (load_sample(), writer(), writer("will"))
    tab = wendy.open_tab("/guides/{id}")
    choose_removal(tab, "n", "Keep neither")
    if not has_heard {
      tab.set_network(:late_request(5s))
      tab.click("Remove 6 questions")
    }

    (path, step): (List<Answer>, Step) = each(
      ([:no, :yes, :yes], ask("cold", cure("breaker"), support)),
      ([], ask("wifi", support, draft_of(will, id).guide.root)),
      ([:no], support),
      ([], support),
    )
    replace_step(will, id, path, step)
    his = draft_of(will, id)
    tab.set_network(:ok)
    wait(6s)
    if has_heard { tab.click("Remove 6 questions") }
    expect draft_of(will, id) == his
    is_gone = his.guide.root.at([:no]) is none
    expect tab.has_text(
      css("body"),
      if is_gone { "has removed that step" } else { "changed since" },
    )
  })
}

test "confirming removes nothing if the writer's own Undo has changed the step"
    with scenarios, test_tabs {
  play(() => {
    (id, wendy) = (load_sample(), writer())
    before = draft_of(wendy, id)
    tab = wendy.open_tab("/guides/{id}")
    choose_removal(tab, "nyn", "Keep what follows No")
    choose_removal(tab, "n", "Keep neither")
    tab.click("Undo")
    tab.click("Remove 5 questions")
    expect draft_of(wendy, id) == before and tab.has_text(css("body"), "changed since")
  })
}

test "a writer is stopped once if a step changes while it's open" with scenarios, test_tabs {
  play(() => {
    (ids, wendy, will) = (stock(engineer()), writer(), writer("will"))
    id = new_guide(wendy, unfinished)
    tab = wendy.open_tab("/guides/{id}")
    replace_step(will, id, [], cure(ids.breaker))
    expect becomes_true(2s, () => tab.is_visible(css(".node.wrong")))
    wait(1s)
    tab.type("Ending", "Refer to support")
    tab.click("End here")
    expect tab.has_text(css("body"), "has changed since")
    expect draft_of(wendy, id).guide.root == cure(ids.breaker)
    tab.click("End here")
    expect draft_of(wendy, id).guide.root == support
  })
}

// Presses Save until the form has gone, and keeps what was typed if it asks.
fn insist(tab: BrowserTab) {
  for _ in 0..3 {
    wait(10s)
    if tab.is_visible("Keep mine") { tab.click("Keep mine") }
    if tab.is_visible("Save") { tab.click("Save") }
  }
}

test "new words don't land on a question that another writer has put in the old one's place"
    with scenarios, test_tabs {
  play(() => {
    (ids, wendy, will) = (stock(engineer()), writer(), writer("will"))
    id = new_guide(wendy, good_root(ids))
    tab = wendy.open_tab("/guides/{id}")
    tab.click(css("#step-y"))
    tab.click("Edit question")
    tab.type("Question", "Is there a battery icon?")
    place = place_in(will, id, [:yes])
    will.send(Server.drafts.replace(id, place, ask(ids.cold, place.value.step, support)))
    his = draft_of(will, id).guide
    insist(tab)
    expect draft_of(will, id).guide == his
    expect tab.has_text(css("body"), "Is there a battery icon?")
  })
}

// Will rewrites the guide round Wendy's question, either before she presses Save or just after.
test "new words are saved exactly when their question is still asked after the same answers"
    with scenarios, test_tabs {
  set_time_limit(2m)
  play(() => {
    (ids, wendy, will) = (stock(engineer()), writer(), writer("will"))
    id = new_guide(wendy, good_root(ids))
    tab = wendy.open_tab("/guides/{id}")
    tab.click(css("#step-y"))
    tab.click("Edit question")
    tab.type("How to check (optional)", "Look in the corner.")
    if each(true, false) {
      tab.set_network(:late_request(5s))
      tab.click("Save")
    }

    first = Question { symptom_id: each(ids.blank, ids.cold), wording: "Reworded?" }
    second = each(ask(ids.icon, support, support), ask(ids.cold, support, support), support)
    replace_step(will, id, [], :ask(first, second, support))
    tab.set_network(:ok)
    insist(tab)

    expected = if first.symptom_id == ids.blank
        and second is :ask(question, yes, no)
        and question.symptom_id == ids.icon {
      Step.ask(Question { ..question, hint: "Look in the corner." }, yes, no)
    } else {
      copy second
    }

    expect draft_of(will, id).guide.root == :ask(first, expected, support)
  })
}

test "a question is added once, even if the reply is lost" with scenarios, test_tabs {
  play(() => {
    (_, wendy) = (stock(engineer()), writer())
    tab = wendy.open_tab("/guides/{new_guide(wendy, unfinished)}")
    tab.click("Ask a question here")
    tab.type("Symptom", "Blank screen (2 yes, 1 no)")
    tab.set_network(:lost_reply(1))
    tab.click("Add question")
    wait(1m)
    expect tab.texts(css(".node .words")) == ["Is the screen blank?", "Unfinished", "Unfinished"]
    expect not tab.is_visible("Add question")
  })
}

test "a try goes before any step, is changed and is removed, and each can be undone"
    with scenarios, test_tabs {
  (step_id, undone_after) = (each("", "y", "ny", "nn"), each(1..=3))
  play(() => {
    (ids, wendy) = (stock(engineer()), writer())
    root = ask(ids.blank, attempt(ids.breaker, support), ask(ids.cold, support, unfinished))
    id = new_guide(wendy, root)
    path = tree.read_letters(step_id) else panic("it's a path")
    step = place_in(wendy, id, path).value.step
    steps = [step, attempt(ids.batteries, step), attempt(ids.heat_mode, step), step]

    tab = wendy.open_tab("/guides/{id}")
    tab.click(css("#step-{step_id}"))
    for turn in 1..=undone_after {
      wait(1s)
      tab.click(["Try a remedy first", "Change remedy", "Remove try"][turn - 1])
      if turn < 3 {
        options = tab.texts(css("dialog option"))
        tab.type("Remedy", options[if turn == 1 { 1 } else { 3 }])
        tab.click(if turn == 1 { "Add try" } else { "Save" })
      }

      expect draft_of(wendy, id).guide.root == root.replaced(path, steps[turn])
      expect tab.count(css("dialog")) == 0
    }

    tab.click("Undo")
    expect draft_of(wendy, id).guide.root == root.replaced(path, steps[undone_after - 1])
  })
}

test "a double click removes only one try" with scenarios, test_tabs {
  play(() => {
    (ids, wendy) = (stock(engineer()), writer())
    next = attempt(each(ids.batteries, ids.breaker), support)
    id = new_guide(wendy, attempt(ids.batteries, next))
    tab = wendy.open_tab("/guides/{id}")
    tab.click(css("#step-"))
    tab.double_click("Remove try")
    expect draft_of(wendy, id).guide.root == next
  })
}

test "a change to a try doesn't undo another writer's, at it or under it"
    with scenarios, test_tabs {
  play(() => {
    (ids, wendy, will) = (stock(engineer()), writer(), writer("will"))
    id = new_guide(wendy, attempt(ids.batteries, unfinished))
    tab = wendy.open_tab("/guides/{id}")
    tab.click(css("#step-"))
    tab.click("Change remedy")
    tab.type("Remedy", "Switch to Heat (cures 1)")
    if each(true, false) {
      tab.set_network(:late_request(5s))
      tab.click("Save")
    }

    his = each(attempt(ids.batteries, support), attempt(ids.breaker, unfinished))
    replace_step(will, id, [], his)
    tab.set_network(:ok)
    wait(10s)
    if tab.is_visible("Save") and not tab.has_text(css("body"), "changed since") {
      tab.click("Save")
    }

    expect draft_of(will, id).guide.root == his
  })
}

test "a question under a try is reworded only while the same remedy is tried" with scenarios {
  play(() => {
    (ids, wendy) = (stock(engineer()), writer())
    before = Question { symptom_id: ids.blank, wording: "Blank?" }
    after = Question { ..before, wording: "Still blank?" }
    id = new_guide(wendy, attempt(ids.batteries, :ask(before, support, unfinished)))
    replies = place_in(wendy, id, [:no]).value.replies()
    _ = wendy.send(Server.drafts.reword(id, replies, Edit.of(before, after)))
    reworded = Step.ask(after, support, unfinished)
    expect draft_of(wendy, id).guide.root == attempt(ids.batteries, reworded)
    replace_step(wendy, id, [], attempt(ids.breaker, reworded))
    expect wendy.send(Server.drafts.reword(id, replies, Edit.of(after, before))) fails e
      and e.message.contains("removed that step")
  })
}

test "a writer renames a guide and deletes it, which an engineer isn't offered"
    with scenarios, test_tabs {
  play(() => {
    wendy = writer()
    id = new_guide(wendy, unfinished)
    his = engineer().open_tab("/guides/{id}")
    expect not his.is_visible("More for this guide") and not his.is_visible("End here")

    tab = wendy.open_tab("/guides/{id}")
    tab.click("More for this guide")
    tab.click("Edit title and summary")
    tab.type("Title", "Cold house")
    tab.click("Save")
    expect tab.texts(css("h1")) == ["Cold house"]
    tab.click("More for this guide")
    tab.click("Delete guide")
    tab.click("Delete")
    expect tab.is_visible("Nobody has written a guide yet.")
  })
}

test "a suggestion finishes a branch, and leaves the rest alone" with scenarios, test_tabs {
  play(() => {
    (ids, wendy) = (stock(engineer()), writer())
    tab = wendy.open_tab("/guides/{new_guide(wendy, ask(ids.blank, unfinished, support))}")
    tab.click(css("#step-y"))
    tab.click("Suggest the rest")
    expect tab.texts(css("#step-y .words")) == ["Did you see a battery icon?"]
    expect tab.texts(css(".node .ending"))
      == ["New batteries", "Reset the breaker", "Refer to support"]
    expect tab.is_enabled("Publish")
    tab.click(css("#step-n"))
    tab.click("Suggest the rest")
    expect tab.texts(css("#step-n .ending")) == ["Switch to Heat"]
    wait(1s)
    tab.click("Suggest the rest")
    expect tab.is_visible("There's nothing better to suggest for this ending.")
  })
}

test "a suggestion uses only the room that's left in the guide" with scenarios, test_tabs {
  play(() => {
    (ids, wendy) = (stock(engineer()), writer())

    // Every fault gets to the last step, where it would take two questions to cure all three.
    hum = add_symptom(engineer("eva"), "Hum", "Hum?")
    id = new_guide(wendy, ask(hum, bushy(hum, 198), unfinished))
    tab = wendy.open_tab("/guides/{id}")
    tab.click(css("#step-n"))
    tab.click("Suggest the rest")
    root = draft_of(wendy, id).guide.root
    expect root.is_finished() and root.question_count() == 200
  })
}

test "a suggestion tries the boiler's reset, unless its look-alike is dangerous"
    with scenarios, test_tabs {
  (is_dangerous, tries, right, referred) = each<(Bool, List<Text>, Str, Str)>(
    (false, ["Try: Reset the boiler"], "9 faults", "2 faults"),
    (true, [], "8 faults", "3 faults"),
  )
  play(() => {
    (id, wendy) = (load_sample(), writer())
    mark_dangerous(engineer(), "Failed relay", is_dangerous)
    tab = wendy.open_tab("/guides/{id}")
    tab.click(css("#step-nnnnn"))
    tab.click("Suggest the rest")
    expect tab.texts(css(".node.attempt .words")) == tries and tab.is_enabled("Publish")
    expect score(tab) == [right, referred, "0 faults", "0 faults"]
    root = draft_of(wendy, id).guide.root
    expect root.paths().count(it => root.at(it) == attempt("boiler", support)) == tries.size
  })
}
