// The list of the levels that can be raced.
import fields
import extra/data_table
import widgets/dialog
import widgets/list_keys
import ./descent
import ./measure
import ./menus
import ./race
import ./records
import ./rules/bests
import ./rules/journey

// A list that's no longer than the story needs no search.
const most_without_search = 9

live listed_depths = bests.listed(records.times, descent.depth)

data Row { depth: Size, level: Text, name: Text, height: Text, best: Text }
Row is fields.Fields

fn row_at(depth: Size, best: Size?) -> Row {
  Row {
    depth,
    level: "{depth + 1}",
    name: journey.title_at(depth),
    height: measure.runner_height(depth),
    best: measure.best_time(best),
  }
}

const columns: List<data_table.Column> = [
  data_table.column("level", "Level", sortable: false),
  data_table.column("name", "Name", sortable: false),
  data_table.column("height", "Height", sortable: false, searchable: false),
  data_table.column("best", "Best time", sortable: false, searchable: false),
]

pub view LevelsButton() {
  if not @listed_depths.is_empty() {
    <button on.click={menus.open_list()}>"Levels"</button>
  }
}

pub view LevelList() {
  live rows: List<Row>? = if records.is_loading {
    none
  } else {
    @listed_depths.map(depth => row_at(depth, records.times.get(depth)))
  }

  live table = data_table.table(@rows, row => row.level, columns, is_paged: false)

  // If the search had the focus, a phone's keyboard would cover the rows.
  task focus_first_row {
    run while not records.is_loading

    if @listed_depths.first() is some(depth) { Window.focus("race-{depth + 1}") }
  }

  fn move_focus(key: KeyEvent, from: Row) {
    move = list_keys.move_for(key.key, :column) else return
    key.prevent_default()
    shown = @table.matching_rows()
    to = list_keys.item_after(move, shown.find(from), shown.size, :stop, _ => true) else return
    Window.reveal_row("level-rows", shown[to].level)
    Window.focus("race-{shown[to].level}")
  }

  <dialog.Dialog class="levels" aria-label="Levels" on.close={menus.close_list()}>
    <header>
      <h2>"Levels"</h2>
      if @listed_depths.size > most_without_search {
        <data_table.Search table={@table}/>
      }
      <button on.click={menus.close_list()}>"Close"</button>
    </header>
    <data_table.Table
      table={@table}
      label="Levels to race"
      cards={false}
      id="level-rows"
      class="rows"
    >
      view cell(row, field) {
        if field == "name" {
          <button
            id="race-{row.level}"
            class="plain row-link"
            aria-label="Race level {row.level}, {row.name}"
            on.click={race.begin(row.depth)}
            on.keydown={move_focus(event, row)}
          >
            {row.name}
          </button>
        } else {
          "{@table.cell_text(row, field)}"
        }
      }
    </data_table.Table>
  </dialog.Dialog>
}
