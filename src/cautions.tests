// What a caution says, and that no remedy's steps get to a customer ahead of it.
import calls { Edit }
import test_tabs { becomes_true, BrowserTab, css }
import server/scenarios { TestClient }
import ../share/fault { Fault }
import ./account { signed_in }
import ./contact
import ./main { play }
import ./team { add_fault, engineer, load_sample, mark_dangerous, writer }
import ./tries { caution, customer_at }

const to_the_breaker: [Str] = ["No", "Yes", "Yes"]

// It gets to "Reset the circuit breaker" in the sample's guides.
fn record_live_wire(eric: TestClient) {
  _ = add_fault(eric, Fault { name: "Live wire", always: ["blank", "power"], is_dangerous: true })
}

fn set_contact(words: Str) {
  admin = signed_in("admin")
  _ = admin.send(Server.contact.update(Edit.of(admin.send(Server.contact.get()), words)))
}

fn preview_at(wendy: TestClient, id: Str, answers: [Str]) -> BrowserTab {
  tab = wendy.open_tab("/guides/{id}")
  tab.click("Preview")
  for answer in answers { tab.click(answer) }
  tab
}

// ## What a caution says

test "an ending's caution says to contact support first, whichever fault brought it"
    with scenarios, test_tabs {
  play(() => {
    (id, eric) = (load_sample("My screen is blank"), engineer())
    record_live_wire(eric)
    customer = customer_at(id, to_the_breaker)
    expect customer.texts(css("h2")) == ["Reset the circuit breaker"]
    expect customer.texts(css(".caution:has(+ .steps) strong")) == [caution]
    for words in ["Call 555 0100", "may not help", "may not be safe"] {
      expect customer.has_text(css(".caution"), words)
    }

    expect preview_at(writer(), id, to_the_breaker).texts(css(".now"))
      == customer.texts(css(".now"))

    while_dangerous = customer.screen()
    mark_dangerous(eric, "Live wire", false)
    customer.reload()
    expect customer.screen() == while_dangerous

    set_contact("")
    expect becomes_true(2s, () => not customer.has_text(css("main"), "555"))
    expect customer.is_visible(caution) and customer.count(css(".caution .words")) == 0

    other = customer_at(id, [])
    for answer in ["No", "Yes", "No", "Yes"] {
      other.click(answer)
      expect other.count(css(".caution")) == 0
    }

    expect other.texts(css("h2")) == ["Replace the batteries"]
  })
}
