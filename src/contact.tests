import test_tabs { css, open_tab }
import server/scenarios
import ../share/examples { ask, cure, support }
import ./account { signed_in }
import ./main { play }
import ./team { engineer, live_guide, stock, writer }

test "an admin says how to reach support, and each ending shows it" with scenarios, test_tabs {
  play(() => {
    (ids, wendy) = (stock(engineer()), writer())
    id = live_guide(wendy, ask(ids.blank, support, cure(ids.heat_mode)))
    office = signed_in("admin").open_tab("/contact")
    office.type("How to reach support", "Call 555 0100.")
    office.click("Save")
    expect wendy.send(Server.contact.update(Edit.of("Call 555 0100.", "Don't."))) fails e
      and e.kind is :forbidden
    expect not wendy.open_tab("/contact").is_visible("Save")

    tab = open_tab("/help/{id}")
    expect tab.count(css(".contact")) == 0
    tab.click(each("Yes", "No"))
    expect tab.texts(css(".contact p")) == ["Call 555 0100."]
  })
}
