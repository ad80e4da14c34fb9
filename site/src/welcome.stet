// What a visitor sees.
import ./sign_in { SignInForm }
import ./track { Track }

pub view Welcome() {
  <main class="welcome">
    <div class="stack">
      <Track percent={70}><strong>"One more lap"</strong></Track>
      <h1>"Pledges by the Lap"</h1>
      <ol>
        <li>"Write down what your sponsors promise."</li>
        <li>"See what every extra lap would raise."</li>
        <li>"After the walk, get a list of who owes what."</li>
      </ol>
    </div>
    <SignInForm/>
  </main>
}
