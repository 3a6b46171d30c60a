// The first screen, where a puzzle is chosen.
import icons { Icon }
import storage
import ../bests/bests
import ../bests/wins { ScoreRules }
import ../drawing/pictures { Dissection, Thumbnail }
import ../play/snapshot { Snapshot }
import ../rules/family { Family }
import ../rules/lattice { Spot }
import ../rules/levels { Level }
import ../rules/piece { Piece }
import ../rules/puzzle { Puzzle }
import ../words

pub view Gallery() at "/" {
  // A puzzle is made by playing its solution, so the cards and the totals share these.
  live puzzles = Map.of(Level.all, level => (level, level.puzzle()))
  live cover = @puzzles[:hand_of_hands]
  live ratings =
    @puzzles.filter_map((level, puzzle) => puzzle.rate(try bests.of(ScoreRules(level, puzzle))))

  // This tab may have missed another's win, or have one of its own that couldn't be saved.
  task sync_bests { bests.sync() }

  <title>"Pieces Made of Themselves"</title>
  <main class="gallery">
    <header class="hero">
      <div>
        <h1>"Pieces Made of " <em>"Themselves"</em></h1>
        <p>
          "Every tile here splits into four smaller copies of itself. Fill each silhouette, and spend as few splits as you can on its fingers and corners."
        </p>
        <a class="button primary" href="/play/duck">"Start with the duck"</a>
      </div>
      <Thumbnail puzzle={@cover} pieces={@cover.solved.placed().filter(is_fingertip)}/>
    </header>
    if not @ratings.is_empty() { <p class="totals">{words.totals(@ratings)}</p> }
    for family in Family.all { <Chapter family={family} puzzles={@puzzles}/> }
    <section class="chapter">
      <header>
        <h2>"And then"</h2>
        <p>"Two families at once, for a hand with tiny hands for fingers."</p>
      </header>
      <LevelCard level={:hand_of_hands} puzzle={@cover}/>
    </section>
  </main>
}

// The cover fills just the tiny hands, so that it doesn't give the last level away.
fn is_fingertip(piece: Piece) -> Bool {
  palm = Spot { x: 19.5, y: 21.0 }
  piece.lattice().spot(piece.pivot()).distance_to(palm) > 13.5
}

view Chapter(family: Family, puzzles: Map<Level, Puzzle>) {
  <section class="chapter">
    <header>
      <Dissection family={family}/>
      <h2>"The {family.name}"</h2>
      <p>{words.habit(family)}</p>
    </header>
    for level in Level.all if level.chapter == family {
      <LevelCard level={level} puzzle={puzzles[level]}/>
    }
  </section>
}

view LevelCard(level: Level, puzzle: Puzzle) {
  live saved = storage.slot(snapshot.key_for(level.name), Snapshot { tiles: [] })
  live rules = ScoreRules(level, puzzle)

  // A version of the page that kept no bests may have left this board won.
  task count_saved_win {
    restart on @saved.value

    bests.count_win(@rules, @saved.value)
  }

  <a class="level" href="/play/{level.name}">
    <Thumbnail puzzle={puzzle} pieces={[]}/>
    <strong>{level.title}</strong>
    <small>
      "Par {puzzle.par()}"
      if bests.of(@rules) is some(best) { " · " <Best puzzle={puzzle} splits={best}/> }
    </small>
  </a>
}

view Best(puzzle: Puzzle, splits: Int) {
  <span class="best">
    "Best {splits}"
    match puzzle.rate(splits) {
      :under_par => <span class="trophy" role="img" aria-label="under par">
        <Icon name={icons.trophy}/>
      </span>
      :par => <span class="tick" role="img" aria-label="on par"><Icon name={icons.check}/></span>
      :over_par => {}
    }
  </span>
}
