import extra/data_table { column }
import widgets/dialog
import ./drill { Drill }
import ./house_picture { Thumbnail }
import ./review

pub view ReviewDialog(drill: Drill, on.close) {
  live columns = [
    column("end", "End", sortable: false),
    column("house", "House", sortable: false, has_data: false),
    column("result", "Result", sortable: false),
    column("red", "Red total", sortable: false, numeric: true),
    column("yellow", "Yellow total", sortable: false, numeric: true),
    column("note", "How it went", sortable: false),
  ]
  live table = data_table.table(review.lines(drill), line => "{line.end}", @columns)

  <dialog.Dialog class="roomy review" aria-label="The game, end by end" on.close={on.close()}>
    <header>
      <h2>"The game, end by end"</h2>
      <button on.click={on.close()}>"Close"</button>
    </header>
    <data_table.Table table={@table} label="Ends">
      view cell(line, field) {
        end = drill.posted.get(line.end - 1) else return
        match field {
          "house" => <Thumbnail house={end.house}/>
          "note" => <span class.warning={not end.mistakes().is_empty()}>{line.note}</span>
          else => "{@table.cell_text(line, field)}"
        }
      }
    </data_table.Table>
  </dialog.Dialog>
}
