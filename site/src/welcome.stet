// What a visitor sees.
import ../../src/walkathon
import ./banner { When }
import ./sign_in { SignInForm }
import ./track { Track }

pub view Welcome() {
  live poster = Server.walkathon.poster()

  <main class="welcome">
    <div class="stack">
      <Track percent={70}><strong>"Pledges"</strong>" by the Lap"</Track>
      <hgroup>
        <h1>{@poster?.name else "Our walkathon"}</h1>
        if @poster?.day is some(day) { <When day={day}/> }
      </hgroup>
      <ol>
        <li>"Write down what your sponsors promise."</li>
        <li>"See what every extra lap would raise."</li>
        <li>"After the walk, get a list of who owes what."</li>
      </ol>
    </div>
    <SignInForm/>
  </main>
}
