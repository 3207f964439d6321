// The club's language list, which hosts manage.
import editing { Draft }
import extra/data_table
import widgets/dialog
import ../../src/account
import ../../src/languages { ListedLanguage }
import ./layout { Field, Shell }

view LanguagesScreen() at "/languages" in Shell {
  live listed = await Server.languages.list()
  live is_host = await Server.account.is_host()

  <title>"Languages"</title>
  <header>
    <hgroup>
      <h1>"Languages"</h1>
      <p>
        "Members choose from this list. A retired language makes no new pairs, but its partners carry on."
      </p>
    </hgroup>
  </header>
  if not @is_host {
    <p class="alert">"Only a host can manage the list."</p>
    return
  }
  <NewLanguageForm/>
  if @listed.is_empty() {
    <div class="empty">
      <p>"Members can't find partners until there are languages to choose from."</p>
      <button on.click={await Server.languages.add_common()}>"Start with common languages"</button>
    </div>
  } else {
    <LanguageTable listed={@listed}/>
  }
}

view LanguageTable(listed: List<ListedLanguage>) {
  var edited_id: Text? = none
  live columns = [
    data_table.column("wording.name", "Language"),
    data_table.column("wording.greeting", "Hello", sortable: false),
    data_table.column("speakers", "Speakers"),
    data_table.column("learners", "Learners"),
    data_table.actions_column("Actions", width: 190),
  ]
  live table = data_table.table(listed, language => language.id, @columns)

  <data_table.DataTable table={@table} label="The club's languages">
    view cell(language, field) {
      match field {
        "wording.name" => {
          <strong>{language.wording.name}</strong>
          if language.is_retired { " " <span class="badge">"Retired"</span> }
        }
        "actions" => <LanguageButtons language={language} on.change={@edited_id = language.id}/>
        else => "{@table.cell_text(language, field)}"
      }
    }
  </data_table.DataTable>
  if listed.first_where(language => language.id == @edited_id) is some(edited) {
    <LanguageEditor language={edited} on.close={@edited_id = none}/>
  }
}

view LanguageButtons(language: ListedLanguage, on.change) {
  live verb = if language.is_retired { "Restore" } else { "Retire" }

  <button class="ghost small" aria-label="Edit {language.wording.name}" on.click={on.change()}>
    "Edit"
  </button>
  <button
    class="ghost small"
    aria-label="{@verb} {language.wording.name}"
    on.click={await Server.languages.set_retired(language.id, not language.is_retired)}
  >
    {@verb}
  </button>
}

view LanguageEditor(language: ListedLanguage, on.close) {
  var draft = Draft.of(language.wording)

  <dialog.Dialog aria-label="Edit a language" on.close={on.close()}>
    <form
      edits={edit @draft}
      key={language.id}
      on.submit={
        await Server.languages.reword(language.id, form)
        on.close()
      }
    >
      <h2>"Edit {language.wording.name}"</h2>
      <p class="muted">"A new name shows everywhere, even on past meetings."</p>
      <Field label="Name" value={edit @draft.name} required autofocus/>
      <Field label="Greeting" value={edit @draft.greeting}/>
      <footer>
        <button type="button" on.click={on.close()}>"Cancel"</button>
        <button class="primary">"Save"</button>
      </footer>
    </form>
  </dialog.Dialog>
}

view NewLanguageForm() {
  <form
    class="card inline-form"
    on.submit={
      await Server.languages.add(form)
      form.reset()
    }
  >
    <Field label="Language name" name="name" required placeholder="Swahili" autocomplete="off"/>
    <Field label="How to say hello" name="greeting" placeholder="Habari" autocomplete="off"/>
    <button class="primary">"Add language"</button>
  </form>
}
