// Where an admin says how customers can reach support.
import editing { Draft }
import widgets/toasts
import ../../share/catalog { Note }
import ../../src/account
import ../../src/contact
import ./layout { LongField, Shell }

view ContactScreen() at "/contact" in Shell {
  live saved = await Server.contact.get()
  live permissions = await Server.account.my_permissions()

  <title>"Support contact"</title>
  <main class="flow narrow">
    <hgroup>
      <h1>"Support contact"</h1><p>"Customers see this at the end of every guide."</p>
    </hgroup>
    if @permissions.has(:administer) {
      <ContactForm saved={@saved}/>
    } else {
      <p class="empty">"Only an admin can change this."</p>
    }
  </main>
}

view ContactForm(saved: Note) {
  var draft = Draft.of(saved)

  <form
    class="card"
    edits={edit @draft}
    key={1}
    on.submit={
      await Server.contact.update(form)
      toasts.show("Saved.", kind: :success)
    }
  >
    <LongField
      label="How to reach support"
      value={edit @draft}
      placeholder="Call 555 0100, from 8:00 to 20:00."
    />
    <button class="primary">"Save"</button>
  </form>
}
