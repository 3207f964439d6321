// What a visitor sees in place of any screen that needs an account.
import ./sign_in { SignInForm }

const greetings: List<Text> = ["Hello", "Hola", "مرحبا", "Bonjour", "Привіт"]

pub view Welcome() {
  <main class="welcome">
    <div class="stack">
      <div class="row" aria-hidden="true">
        for i, greeting in greetings key i {
          <span class="bubble" class.teach={i % 2 == 0} class.learn={i % 2 == 1}>{greeting}</span>
        }
      </div>
      <h1>"Fair Language Partners"</h1>
      <p class="lead">"Teach your language, learn theirs, and get equal time for both."</p>
      <ol class="wide-only">
        <li>"Find someone at the library's conversation club who fits you both ways."</li>
        <li>"After you meet, agree on the minutes you spent in each language."</li>
        <li>"Next time, open in the one that has had less. We'll work out the split."</li>
      </ol>
    </div>
    <SignInForm/>
  </main>
}
