// What a member gives and gets in a partnership.
pub view Exchange(you_teach: Str, you_learn: Str) {
  <dl class="exchange">
    <div class="teach"><dt>"You teach"</dt><dd>{you_teach}</dd></div>
    <div class="learn"><dt>"You learn"</dt><dd>{you_learn}</dd></div>
  </dl>
}
