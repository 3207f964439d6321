// Where a member lists the languages that they speak and are learning.
import editing { Draft }
import router
import text_search
import widgets/combobox { MultiSelect, Option }
import widgets/toasts
import ../../share/free_times { FreeTime }
import ../../src/languages { ListedLanguage }
import ../../src/profiles
import ./layout { Field, Shell }

view ProfileScreen() at "/profile" in Shell {
  live profile = await Server.profiles.mine()
  live listed = await Server.languages.list()
  var draft = Draft.of(@profile)

  <title>"Your profile"</title>
  <header>
    <hgroup>
      <h1>"Your profile"</h1>
      <p>"It's shown to members who fit you both ways. Your email address isn't."</p>
    </hgroup>
  </header>
  if @listed.is_empty() {
    <p class="alert warning">"The club has no languages yet. A host needs to add some first."</p>
  }
  <form
    class="card wide-form"
    edits={edit @draft}
    key={1}
    on.submit={
      await Server.profiles.save(form)
      toasts.show("Your profile is saved.", kind: :success)
      router.push("/")
    }
  >
    <div class="columns">
      <div class="panel teach">
        <label for="speaks">"Languages you speak well"</label>
        <LanguagePicker
          id="speaks"
          listed={@listed}
          chosen={@draft.speaks.value() else []}
          on.change={@draft.speaks.set(value)}
        />
      </div>
      <div class="panel learn">
        <label for="learning">"Languages you're learning"</label>
        <LanguagePicker
          id="learning"
          listed={@listed}
          chosen={@draft.learning.value() else []}
          on.change={@draft.learning.set(value)}
        />
      </div>
    </div>
    <fieldset class="choices">
      <legend>"When can you usually meet?"</legend>
      for time in FreeTime.all {
        <label>
          <input type="checkbox" value={time} checked={edit @draft.free_times}/>{time.label}
        </label>
      }
    </fieldset>
    <Field label="Your name" value={edit @draft.name} required autocomplete="name"/>
    <div>
      <label>
        "About you"
        <textarea
          value={edit @draft.about}
          placeholder="Your level, and what you like to talk about"
        ></textarea>
      </label>
    </div>
    <label>
      <input type="checkbox" role="switch" checked={edit @draft.is_looking}/>
      "I'm looking for new partners"
    </label>
    <label>
      <input type="checkbox" role="switch" checked={edit @draft.wants_mail}/>
      "Email me about invitations, meetings, and minutes to confirm"
    </label>
    <footer><button class="primary">"Save profile"</button></footer>
  </form>
}

view LanguagePicker(
  id: HtmlName,
  listed: List<ListedLanguage>,
  chosen: List<Text>,
  on.change: List<Text>,
) {
  var search = ""
  live offered =
    listed.filter(it => not it.is_retired and text_search.contains(it.wording.name, @search))

  <MultiSelect
    id={id}
    placeholder="Add…"
    no_options="That isn't on the club's list. A host can add it."
    chosen={listed.filter(it => chosen.has(it.id)).map(as_option)}
    options={@offered.map(as_option)}
    on.search={@search = value}
    on.change={on.change(value.map(option => option.value))}
  />
}

fn as_option(language: ListedLanguage) -> Option {
  Option { value: language.id, label: language.wording.name }
}
