import test_tabs { becomes_true, BrowserTab, css, open_tab }
import server/scenarios
import ../share/examples { ask, cure, support }
import ./account { signed_in }
import ./main { play }
import ./setups { load_sample, stock }
import ./team { engineer, live_guide, live_of, new_guide, set_contact, writer }

test "an admin says how to reach support, and each ending shows it" with scenarios, test_tabs {
  play(() => {
    (ids, wendy) = (stock(engineer()), writer())
    id = live_guide(wendy, ask(ids.blank, support, cure(ids.heat_mode)))
    office = signed_in("admin").open_tab("/contact")
    office.type("How to reach support", "Call 555 0100.")
    office.click("Save")
    expect wendy.send(Server.contact.update(Edit.of("Call 555 0100.", "Don't."))) fails e
      and e.kind is :forbidden
    expect not wendy.open_tab("/contact").is_visible("Save")

    tab = open_tab("/help/{id}")
    expect tab.count(css(".contact")) == 0
    (answer, heading) = each(("Yes", "How to reach us"), ("No", "Still not working?"))
    tab.click(answer)
    expect tab.texts(css(".contact p")) == ["Call 555 0100."]
    expect tab.texts(css(".contact strong")) == [heading]
    set_contact(" ")
    expect becomes_true(2s, () => tab.count(css(".contact")) == 0)
  })
}

const still_the_sample = "The support contact is still the sample's, which is made up."
const none_is_set = "No support contact is set, so a referral gives customers no way to reach us."

fn notices(tab: BrowserTab) -> List<Text> { tab.texts(css(".contact-notice")) }

fn save_contact(office: BrowserTab, words: Str) {
  office.type("How to reach support", words)
  office.click("Save")
}

test "the list of guides tells staff while the contact is the sample's or is blank"
    with scenarios, test_tabs {
  play(() => {
    _ = load_sample()
    colleague = if each(true, false) { writer() } else { engineer() }
    (theirs, office) = (colleague.open_tab("/guides"), signed_in("admin").open_tab("/guides"))
    expect notices(theirs) == ["{still_the_sample} Ask an admin to set it."]
    expect notices(office) == ["{still_the_sample} Set the support contact"]

    office.click("Set the support contact")
    save_contact(office, "Call 555 0199")
    office.click("Guides")
    expect notices(office).is_empty() and becomes_true(2s, () => notices(theirs).is_empty())

    office.visit("/contact")
    save_contact(office, "")
    expect becomes_true(2s, () => notices(theirs) == ["{none_is_set} Ask an admin to set it."])
  })
}

test "the confirmation to publish says so too, and doesn't stop the guide"
    with scenarios, test_tabs {
  (words, warning): (Text?, Text?) =
    each((none, still_the_sample), ("", none_is_set), ("Call 555 0199", none))
  play(() => {
    (_, wendy, admin) = (load_sample(), writer(), signed_in("admin"))
    id = new_guide(wendy, support)
    if words is some(typed) { save_contact(admin.open_tab("/contact"), typed) }

    office = admin.open_tab("/guides/{id}")
    office.click("Publish")
    tab = wendy.open_tab("/guides/{id}")
    expect notices(tab).is_empty()
    tab.click("Publish")
    if warning is some(text) {
      expect notices(tab) == ["{text} Ask an admin to set it."]
      expect notices(office) == ["{text} Set the support contact"]
      office.click("Set the support contact")
      expect office.address() == "/contact" and office.is_enabled("Save")
    } else {
      expect notices(tab).is_empty() and notices(office).is_empty()
    }

    expect live_of(wendy, id) is none
    tab.click("Publish now")
    expect tab.is_visible("Live: edition 1")
  })
}

test "the help site has no such notice, even for an admin" with scenarios, test_tabs {
  play(() => {
    (id, admin) = (load_sample(), signed_in("admin"))
    if each(true, false) { save_contact(admin.open_tab("/contact"), "") }
    for tab in [open_tab("/"), admin.open_tab("/")] {
      expect notices(tab).is_empty()
      tab.visit("/help/{id}?edition=1&answers=y")
      expect tab.is_visible("Please contact support") and notices(tab).is_empty()
    }
  })
}
