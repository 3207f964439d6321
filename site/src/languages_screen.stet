// The club's language list, which hosts manage.
import extra/data_table
import ../../src/languages { ListedLanguage }
import ./layout { Field, Shell }

view LanguagesScreen() at "/languages" in Shell {
  live listed = await Server.languages.list()
  live columns = [
    data_table.column("wording.name", "Language"),
    data_table.column("wording.greeting", "Hello", sortable: false),
  ]
  live table = data_table.table(@listed, language => language.id, @columns)

  <title>"Languages"</title>
  <h1>"Languages"</h1>
  <NewLanguageForm/>
  <data_table.DataTable
    table={@table}
    label="The club's languages"
    empty="There are no languages yet."
  >
    view cell(language, field) {
      match field {
        "wording.name" => <strong>{language.wording.name}</strong>
        else => "{@table.cell_text(language, field)}"
      }
    }
  </data_table.DataTable>
}

view NewLanguageForm() {
  <form
    class="card inline-form"
    on.submit={
      await Server.languages.add(form)
      form.reset()
    }
  >
    <Field label="Language name" name="name" required placeholder="Swahili" autocomplete="off"/>
    <Field label="How to say hello" name="greeting" placeholder="Habari" autocomplete="off"/>
    <button class="primary">"Add language"</button>
  </form>
}
