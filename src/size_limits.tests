// How many questions a guide can have, and how many in a row.
import server/scenarios
import ../share/examples { ask, attempt, support }
import ../share/tree { Answer }
import ./drafts
import ./guides
import ./main { play }
import ./setups { bushy, stock }
import ./team { draft_of, engineer, new_guide, place_in, replace_step, writer }

test "a guide can ask 20 questions in a row, and no more" with scenarios {
  play(() => {
    (ids, wendy) = (stock(engineer()), writer())
    var root = copy support
    for _ in 0..20 { root = ask(ids.blank, root, support) }
    id = new_guide(wendy, root)
    scenarios.kill()
    scenarios.start([])
    expect draft_of(wendy, id).guide.root == root
    longer = ask(ids.cold, root, support)
    expect replace_step(wendy, id, [], longer) fails e
      and e.message == "A guide can have 200 questions, and ask 20 in a row."
  })
}

test "a path of 19 questions can take one try, and not a second" with scenarios {
  play(() => {
    (ids, wendy) = (stock(engineer()), writer())
    var root = copy support
    for _ in 0..19 { root = ask(ids.blank, root, support) }
    id = new_guide(wendy, root)
    path = List.filled(each(0, 7, 19), Answer.yes)
    place = place_in(wendy, id, path)
    wendy.send(Server.drafts.replace(id, place, attempt(ids.batteries, place.value.step)))
    tried = place_in(wendy, id, path)
    expect wendy.send(
      Server.drafts.replace(id, tried, attempt(ids.breaker, tried.value.step))
    ) fails e and e.message == "A guide can have 200 questions, and ask 20 in a row."
  })
}

test "a guide can have 200 questions, and no more" with scenarios {
  play(() => {
    (ids, wendy) = (stock(engineer()), writer())
    id = new_guide(wendy, bushy(ids.blank, 200))
    expect replace_step(wendy, id, [], bushy(ids.blank, 201)) fails e
      and e.message == "A guide can have 200 questions, and ask 20 in a row."
  })
}

test "a try is one of a guide's 200 questions" with scenarios {
  play(() => {
    (ids, wendy) = (stock(engineer()), writer())
    _ = new_guide(wendy, attempt(ids.batteries, bushy(ids.blank, 199)))
    expect wendy.send(Server.guides.list())[0].question_count == 200
    expect new_guide(wendy, attempt(ids.batteries, bushy(ids.blank, 200))) fails e
      and e.message == "A guide can have 200 questions, and ask 20 in a row."
  })
}
