// The first screen.
import ../../src/businesses
import ./layout { Shell }

view BoardScreen() at "/" in Shell {
  live mine = await Server.businesses.mine()

  <main class="flow">
    <h1>"The spring board"</h1>
    if @mine is none {
      <a class="button primary" href="/business">"Set up your business"</a>
    }
  </main>
}
