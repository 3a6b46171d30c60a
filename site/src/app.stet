// Each screen has its own address.
import ./screens/gallery
import ./screens/level

view NotFound() at else {
  <title>"No such puzzle"</title>
  <main class="flow narrow">
    <h1>"There's no puzzle here"</h1>
    <p><a href="/">"See all the puzzles"</a></p>
  </main>
}
