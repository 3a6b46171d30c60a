import ../rules/levels { Level }
import ../table/table_view { TableView }

pub view LevelScreen(level: Level) at "/play/{level}" {
  live puzzle = level.puzzle()

  <TableView level={level} puzzle={@puzzle}>
    if level.next() is some(next) {
      <a class="button primary" href="/play/{next.name}">"Next: {next.title}"</a>
    } else {
      <a class="button primary" href="/">"See all the puzzles"</a>
    }
  </TableView>
}
