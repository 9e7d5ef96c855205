// What a visitor sees, at any address.
import ../../share/counting { Count }
import ../../share/cycle
import ./dial { Dial }
import ./sign_in { SignInForm }

const solea = cycle.of("ooXooXoXoXoX")

pub view Welcome() {
  <main class="welcome">
    <div class="stack">
      <Dial beats={solea} count={Count { size: solea.size }}/>
      <h1>"The Clapping Book"</h1>
      <p>
        "Write down the palmas that you've learned, and who taught you. Find out who claps the same cycle from another beat, and see how two patterns fit together."
      </p>
    </div>
    <SignInForm/>
  </main>
}
