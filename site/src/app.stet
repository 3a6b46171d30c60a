// Each screen has its own address.
import site
import ./screens/gallery
import ./screens/level

// A hint's search works on 64-bit sets, which are slow in JavaScript.
const config = site.Config { wasm: ["site/src/hints/search"] }

view NotFound() at else {
  <title>"No such puzzle"</title>
  <main class="flow narrow">
    <h1>"There's no puzzle here"</h1>
    <p><a href="/">"See all the puzzles"</a></p>
  </main>
}
