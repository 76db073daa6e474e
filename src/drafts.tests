import server/scenarios
import ../share/examples { ask, cure, support, unfinished }
import ./guides
import ./main { play }
import ./remedies
import ./symptoms
import ./team { add_remedy, add_symptom, draft_of, engineer, new_guide, place_in, stock, writer }

test "two writers who work on different branches keep both changes" with scenarios {
  play(() => {
    (ids, wendy, will) = (stock(engineer()), writer(), writer("will"))
    id = new_guide(wendy, ask(ids.blank, unfinished, unfinished))
    (hers, his) = (place_in(wendy, id, [:yes]), place_in(will, id, [:no]))
    wendy.send(Server.drafts.replace(id, hers, support))
    will.send(Server.drafts.replace(id, his, cure(ids.heat_mode)))
    expect draft_of(wendy, id).guide.root == ask(ids.blank, support, cure(ids.heat_mode))
  })
}

test "a step isn't replaced if it, or the way to it, has changed" with scenarios {
  play(() => {
    (ids, wendy, will) = (stock(engineer()), writer(), writer("will"))
    id = new_guide(wendy, ask(ids.blank, unfinished, unfinished))
    hers = place_in(wendy, id, [:yes])
    his = each(ask(ids.blank, support, unfinished), ask(ids.cold, unfinished, unfinished), support)
    will.send(Server.drafts.replace(id, place_in(will, id, []), his))
    expect wendy.send(Server.drafts.replace(id, hers, cure(ids.breaker))) fails e
      and (e.message.contains("changed since you saw it") or e.message.contains("has removed"))
    expect draft_of(wendy, id).guide.root == his
  })
}

test "rewording a question keeps another writer's changes under it" with scenarios {
  play(() => {
    (ids, wendy, will) = (stock(engineer()), writer(), writer("will"))
    before = Question { symptom_id: ids.blank, wording: "Blank?" }
    after = Question { ..before, wording: "Is it blank?" }
    id = new_guide(wendy, :ask(before, unfinished, unfinished))
    will.send(Server.drafts.replace(id, place_in(will, id, [:no]), support))
    _ = wendy.send(Server.drafts.reword(id, [], Edit.of(before, after)))
    expect draft_of(wendy, id).guide.root == :ask(after, unfinished, support)
    expect will.send(Server.drafts.reword(id, [], Edit.of(before, before))) fails _
    expect will.send(Server.drafts.reword(id, [:no], Edit.of(before, before))) fails _
  })
}

test "a guide can ask 20 questions in a row, and no more" with scenarios {
  play(() => {
    (ids, wendy) = (stock(engineer()), writer())
    var root = copy support
    for _ in 0..20 { root = ask(ids.blank, root, support) }
    id = new_guide(wendy, root)
    scenarios.kill()
    scenarios.start([])
    expect draft_of(wendy, id).guide.root == root
    longer = ask(ids.cold, root, support)
    expect wendy.send(Server.drafts.replace(id, place_in(wendy, id, []), longer)) fails e
      and e.message == "A guide can have 200 questions, and ask 20 in a row."
  })
}

test "a draft can't use what's been deleted, and what it uses can't be deleted" with scenarios {
  play(() => {
    (eric, wendy) = (engineer(), writer())
    (symptom_id, remedy_id) = (add_symptom(eric, "Hum", "Hum?"), add_remedy(eric, "Tap it"))
    id = new_guide(wendy, ask(symptom_id, cure(remedy_id), support))
    symptom = Seen.of(eric.send(Server.symptoms.list())[0])
    remedy = Seen.of(eric.send(Server.remedies.list())[0])
    expect eric.send(Server.symptoms.delete(symptom)) fails e and e.message.contains("“No heat”")
    expect eric.send(Server.remedies.delete(remedy)) fails e and e.message.contains("“No heat”")

    wendy.send(Server.drafts.replace(id, place_in(wendy, id, []), support))
    eric.send(Server.remedies.delete(remedy))
    expect wendy.send(Server.drafts.replace(id, place_in(wendy, id, []), cure(remedy_id))) fails e
      and e.message.contains("deleted a remedy")
  })
}

test "an engineer can read a draft, but can't change it" with scenarios {
  play(() => {
    eric = engineer()
    id = new_guide(writer(), support)
    expect eric.send(Server.drafts.replace(id, place_in(eric, id, []), unfinished)) fails e
      and e.message == "Only a writer can change a guide."
    expect eric.send(Server.guides.delete(Seen.of(draft_of(eric, id)))) fails e
      and e.kind is :forbidden
  })
}
