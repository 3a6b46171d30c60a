import ../rules/levels { Level }
import ../table/table_view { TableView }

pub view LevelScreen(level: Level) at "/play/{level}" {
  live puzzle = level.puzzle()

  <TableView title={level.title} puzzle={@puzzle}/>
}
