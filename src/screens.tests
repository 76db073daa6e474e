// What scenes press and read on the page, and the words that several of them look for.
import test_tabs { BrowserTab, css, open_tab }
import server/scenarios { TestClient }

pub const caution = "Caution: contact support before you try this"
pub const updated = "This guide has been updated. We've kept the answers that still apply."
pub const cannot = "I can't try this now"

// ## A customer

pub fn customer_at(id: Str, answers: [Str]) -> BrowserTab {
  tab = open_tab("/help/{id}")
  for answer in answers { tab.click(answer) }
  tab
}

// The customer's answers from the `first` on, counting from 1, each after what it was given to.
pub fn answers_from(tab: BrowserTab, first: Int) -> List<Text> {
  tab.texts(css(".so-far li:nth-child(n+{first}) :is(div, strong)"))
}

// ## Staff

pub fn preview_at(wendy: TestClient, id: Str, answers: [Str]) -> BrowserTab {
  tab = wendy.open_tab("/guides/{id}")
  tab.click("Preview")
  for answer in answers { tab.click(answer) }
  tab
}

pub fn add_try(tab: BrowserTab, step_id: Str, choice: Str) {
  tab.click(css("#step-{step_id}"))
  tab.click("Try a remedy first")
  tab.type("Remedy", choice)
  tab.click("Add try")
}

pub fn choose_removal(tab: BrowserTab, step_id: Str, choice: Str) {
  tab.click(css("#step-{step_id}"))
  tab.click("Remove")
  tab.click(choice)
}

pub fn publish_on(tab: BrowserTab) {
  tab.click("Publish")
  tab.click("Publish now")
}

// How many faults get the right remedy, are sent to support, are left unfinished and end wrongly.
pub fn score(tab: BrowserTab) -> List<Text> { tab.texts(css(".score dd")) }

// What the table of faults says of each of these.
pub fn statuses(tab: BrowserTab, names: [Str]) -> List<Text> {
  (listed, all) = (tab.texts(css("tbody .row-link")), tab.texts(css("tbody .status")))
  names.map(name => copy all[listed.find(name) else panic("it's in the sample")])
}
