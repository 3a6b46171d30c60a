// What's shown in place of the empty tray, once the silhouette is filled.
import icons { Icon }
import ../rules/puzzle { Puzzle }

pub view WinCard(puzzle: Puzzle, splits: Int, best: Int?, can_be_beaten: Bool, children: view()) {
  rating = puzzle.rate(splits)

  <section class="win" class.golden={rating == :under_par}>
    <h2>
      match rating {
        :under_par => { <Icon name={icons.trophy}/> "You beat par!" }
        :par => "Right on par"
        :over_par => "Filled, {splits - puzzle.par()} over par"
      }
    </h2>
    <p>"It took {splits.with_noun("split", "splits")}, and par is {puzzle.par()}."</p>
    if best is some(fewest) and fewest < splits {
      <p class="best">"Your best is {fewest.with_noun("split", "splits")}."</p>
    } else if rating == :par and can_be_beaten {
      <p>"There's a way with fewer."</p>
    }
    children()
  </section>
}
