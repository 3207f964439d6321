// The form that invites a match to be a partner.
import widgets/dialog
import widgets/toasts
import ../../src/invitations
import ../../src/matches { LanguageChoice, Match }

pub view InviteDialog(person: Match, on.close) {
  <dialog.Dialog aria-label="Invitation" on.close={on.close()}>
    <form
      key={person.id}
      on.submit={
        await Server.invitations.send(person.id, form)
        toasts.show("You've invited {person.name}.", kind: :success)
        on.close()
      }
    >
      <h2>"Invite {person.name}"</h2>
      <div class="pair">
        <LanguageSelect label="You'll teach" name="you_teach" choices={person.you_teach}/>
        <LanguageSelect label="You'll learn" name="you_learn" choices={person.you_learn}/>
      </div>
      <div>
        <label>
          "Message (optional)"
          <textarea
            name="message"
            placeholder="Say hello, and when you could meet"
            autofocus
          ></textarea>
        </label>
      </div>
      <footer>
        <button type="button" on.click={on.close()}>"Cancel"</button>
        <button class="primary">"Send invitation"</button>
      </footer>
    </form>
  </dialog.Dialog>
}

view LanguageSelect(label: Str, choices: List<LanguageChoice>, ...select) {
  <label>
    {label}
    <select ...>
      for choice in choices { <option value={choice.id}>{choice.name}</option> }
    </select>
  </label>
}
