// The first screen, where a puzzle is chosen.
import ../drawing/pictures { Dissection, Thumbnail }
import ../rules/family { Family }
import ../rules/lattice { Spot }
import ../rules/levels { Level }
import ../rules/piece { Piece }
import ../words

pub view Gallery() at "/" {
  live cover = Level.hand_of_hands.puzzle()

  <title>"Pieces Made of Themselves"</title>
  <main class="gallery">
    <header class="hero">
      <div>
        <h1>"Pieces Made of " <em>"Themselves"</em></h1>
        <p>
          "Every tile here splits into four smaller copies of itself. Fill each silhouette, and spend as few splits as you can on its fingers and corners."
        </p>
        <a class="button primary" href="/play/duck">"Start with the duck"</a>
      </div>
      <Thumbnail puzzle={@cover} pieces={@cover.solved.placed().filter(is_fingertip)}/>
    </header>
    for family in Family.all { <Chapter family={family}/> }
    <section class="chapter">
      <header>
        <h2>"And then"</h2>
        <p>"Two families at once, for a hand with tiny hands for fingers."</p>
      </header>
      <LevelCard level={:hand_of_hands}/>
    </section>
  </main>
}

// The cover fills just the tiny hands, so that it doesn't give the last level away.
fn is_fingertip(piece: Piece) -> Bool {
  palm = Spot { x: 19.5, y: 21.0 }
  piece.lattice().spot(piece.pivot()).distance_to(palm) > 13.5
}

view Chapter(family: Family) {
  <section class="chapter">
    <header>
      <Dissection family={family}/>
      <h2>"The {family.name}"</h2>
      <p>{words.habit(family)}</p>
    </header>
    for level in Level.all if level.chapter == family { <LevelCard level={level}/> }
  </section>
}

view LevelCard(level: Level) {
  live puzzle = level.puzzle()

  <a class="level" href="/play/{level.name}">
    <Thumbnail puzzle={@puzzle} pieces={[]}/>
    <strong>{level.title}</strong>
    <small>"Par {@puzzle.par()}"</small>
  </a>
}
