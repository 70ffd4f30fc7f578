// How her latest drafts went, so that she can see whether she's improving.
import fields
import extra/data_table
import ../drill/desk { Result }
import ../phrasebook/calendar { spelled_out }

data ResultRow { position: Int, date: Text, topic: Text, caught: Text, added: Int }
ResultRow is fields.Fields

fn row_for(position: Int, result: Result) -> ResultRow {
  (day, tally) = (spelled_out(result.date), result.tally)
  ResultRow {
    position,
    date: "{day.date}, {day.year}",
    topic: result.topic.label,
    caught: if tally.errors() == 0 { "No errors" } else { "{tally.caught} of {tally.errors()}" },
    added: tally.added,
  }
}

pub view Results(results: [Result]) {
  live columns = [
    data_table.column("date", "Date", sortable: false),
    data_table.column("topic", "Topic", sortable: false),
    data_table.column("caught", "Caught", sortable: false),
    data_table.column("added", "Added", sortable: false),
  ]
  live rows = List.filled_by(results.size, at => row_for(at, results[at]))
  live table = data_table.table(@rows, row => "{row.position}", @columns, is_paged: false)

  <section class="sheet results">
    <h3 class="eyebrow">"Your latest results"</h3>
    <data_table.Table table={@table} label="Your latest results"/>
  </section>
}
