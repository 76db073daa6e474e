// However a customer comes back to a remedy, its steps don't show ahead of their caution.
import sim { always }
import test_tabs { becomes_true, BrowserTab, css, open_tab, role, wait }
import server/scenarios
import ../share/examples { ask, attempt, cure, support }
import ../share/fault { Fault }
import ./main { play }
import ./screens { cannot, caution, customer_at }
import ./setups { five_nos, load_sample, offer_the_reset, record_live_wire, stock, to_the_breaker }
import ./team { add_fault, engineer, live_guide, mark_dangerous, mark_safe, withdraw, writer }

const out_of_date = "This page couldn't be brought up to date"

fn has_bare_steps(tab: BrowserTab) -> Bool {
  tab.count(css(".steps")) > tab.count(css(".caution + .steps"))
}

test "Forward doesn't show an ending without the caution that it has gained"
    with scenarios, test_tabs {
  play(() => {
    customer = customer_at(load_sample("My screen is blank"), to_the_breaker)
    expect has_bare_steps(customer)
    customer.back()
    record_live_wire(engineer())
    wait(5s)
    customer.set_network(:offline)
    always(
      () => not has_bare_steps(customer),
      () => {
        customer.forward()
        wait(1m)
        expect customer.has_text(css("body"), out_of_date)
        customer.set_network(:ok)
        expect becomes_true(5s, () => customer.is_visible(caution))
      },
    )

    expect customer.is_visible("Find the switch marked Boiler or Heating in your fuse box.")
  })
}

test "Back doesn't show a try without the caution that it has gained" with scenarios, test_tabs {
  is_slow = each(false, true)
  play(() => {
    customer = customer_at(offer_the_reset(writer()), five_nos + [cannot])
    customer.back()
    expect customer.texts(css("h2")) == ["Try this: Reset the boiler"] and has_bare_steps(customer)
    customer.forward()
    expect customer.texts(css("h2")) == ["Please contact support"]
    mark_dangerous(engineer(), "Failed relay", true)
    wait(5s)
    if is_slow {
      customer.set_network(:late_reply(5s), only: "help/step")
    } else {
      customer.set_network(:offline)
    }

    always(
      () => not has_bare_steps(customer),
      () => {
        customer.back()
        wait(5s)
        customer.set_network(:ok)
        expect becomes_true(5s, () => customer.is_visible(caution))
      },
    )

    expect customer.is_visible("Hold the boiler's Reset button for five seconds.")
    expect customer.texts(css(".now button")) == ["Yes", "No", cannot]
  })
}

test "Forward doesn't show the steps of a guide that has been withdrawn" with scenarios, test_tabs {
  play(() => {
    id = load_sample("My screen is blank")
    customer = customer_at(id, to_the_breaker)
    customer.back()
    always(
      () => customer.count(css(".steps")) == 0,
      () => {
        customer.set_network(:offline)
        withdraw(writer(), id)
        customer.forward()
        wait(5s)
        expect customer.texts(css(".now")) == ["Checking this step…"]
        customer.set_network(:ok)
        expect becomes_true(10s, () => customer.is_visible("That guide isn't available."))
        wait(1m)
      },
    )
  })
}

type Move = back | forward | answer | change_answer | follow_link | pause
type Moves = List<Move> where it.size <= 8

// A tab's place in its history, and the last place that it has.
data History { place: Int = 0, last: Int = 0 }

// Does nothing if the move can't be made.
fn History.make(edit self, tab: BrowserTab, move: Move) {
  match move {
    :back => if @place > 0 {
      tab.back()
      @place -= 1
    }
    :forward => if @place < @last {
      tab.forward()
      @place += 1
    }
    :answer => @press(tab, "No")
    :change_answer => @press(tab, "Change answer 1")
    :follow_link => @press(tab, if tab.is_visible("All guides") { "All guides" } else { "No heat" })
    :pause => wait(10s)
  }
}

fn History.press(edit self, tab: BrowserTab, label: Str) {
  wait(1s)  // or it could be taken for a double click
  if tab.count(role(:button, label)) + tab.count(role(:link, label)) == 0 { return }
  address = tab.address()
  tab.click(label)
  if tab.address() != address { (@place, @last) = (@place + 1, @place + 1) }
}

type Line = lost | slow | sound

// The customer has seen every step without a caution. Then a fault is recorded that gives one to
// each try and ending.
test "however a customer comes to a remedy, its steps never show without their caution" (
  steps_back: u8,
  line: Line,
  moves: Moves,
) with scenarios, test_tabs {
  set_time_limit(5m)
  play(() => {
    eric = engineer()
    ids = stock(eric)
    for id in [ids.batteries, ids.breaker] { mark_safe(eric, id, true) }
    last = ask(ids.blank, support, cure(ids.heat_mode))
    _ = live_guide(writer(), attempt(ids.batteries, attempt(ids.breaker, last)))
    tab = open_tab("/")
    var history = History {}
    for move in [Move.follow_link, :answer, :answer, :answer, :follow_link] {
      history.make(tab, move)
    }

    for _ in 0..Int(steps_back) % 6 {
      history.make(tab, :back)
      expect has_bare_steps(tab) == (history.place is 1 | 2 | 4)
    }

    if line is :lost { tab.set_network(:offline) }
    _ = add_fault(eric, Fault { name: "Live wire", sometimes: [ids.blank], is_dangerous: true })

    // Only the steps that are showing already may stay, and only until they're left.
    var staying: Text? = if has_bare_steps(tab) { tab.texts(css("h2"))[0] } else { none }
    for move in moves {
      if line is :slow {
        tab.set_network(:late_reply(5s), only: "help/step", optional: true)
      }

      allowed = copy staying
      always(
        () => not has_bare_steps(tab) or tab.texts(css("h2")).first() == allowed,
        () => { history.make(tab, move) },
      )

      if not has_bare_steps(tab) { staying = none }
    }

    // Nobody is left waiting.
    tab.set_network(:ok)
    wait(30s)
    is_at_remedy = tab.address() != "/" and not tab.address().ends_with("answers=nn")
    expect tab.count(css(".steps")) == if is_at_remedy { 1 } else { 0 }
    expect not has_bare_steps(tab)
  })
}

test "only a remedy waits for the server, and one that hasn't changed comes back too"
    with scenarios, test_tabs {
  play(() => {
    customer = customer_at(load_sample("My screen is blank"), to_the_breaker)
    customer.set_network(:offline)
    customer.back()
    expect customer.texts(css("h2")) == ["Are all the lights on your boiler off?"]
    customer.forward()
    wait(1m)
    expect customer.texts(css(".now")) == ["Checking this step…"]
    customer.set_network(:ok)
    expect becomes_true(5s, () => has_bare_steps(customer))
    expect customer.is_focused(css("h2", text: "Reset the circuit breaker"))

    // They may well lose their connection at the fuse box.
    customer.set_network(:offline)
    wait(1m)
    expect has_bare_steps(customer)
  })
}
