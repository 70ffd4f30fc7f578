// The office's list style, and a guide to every rule that the drill uses.
import fields
import extra/data_table
import widgets/dialog
import ../drill/desk { Desk }
import ../grammar/role { ListStyle, Need, Role }
import ../habits/habit { Habit }
import ../habits/notebook { Notebook }
import ../navigation
import ../phrasebook/examples { example_of }
import ../state
import ./quotes { GuideExample }
import ./style_choice { StyleChoice }

pub view StyleScreen(desk: Desk) {
  <div class="intro">
    <h2 class="title" id="task" tabindex="-1">"How your office writes a list"</h2>
    <p>"It applies to every letter about {desk.style.listing("trips", "absences", "meetings")}."</p>
  </div>
  <div class="choice-of-style">
    <StyleChoice chosen={desk.style} on.choose={change_style(value)}/>
  </div>
  <div class="intro">
    <h2 class="title">"Where commas go"</h2>
    <p>"These are the rules that you’re marked by. A pair of commas counts as one decision."</p>
  </div>
  <Guide desk={desk}/>
  <footer>
    <p class="muted">"Your answers are kept in this browser and nowhere else."</p>
    <button class="plain choice" on.click={ask_to_start_over()}>"Start over"</button>
  </footer>
  <dialog.ConfirmDialog/>
}

action change_style(style: ListStyle) {
  skip if running

  // If another tab has only just given her a record, the desk refuses, and she's asked below.
  if state.desk is some(shown) and not shown.must_ask_before(style) { state.choose_style(style) }

  latest = state.desk else return
  if not latest.must_ask_before(style) { return }
  if await dialog.confirm(
    "Change the list style?",
    detail: what_is_forgotten(latest.notebook),
    accept: "Change and forget",
    is_destructive: true,
  ) {
    state.forget_and_choose_style(style)
  }
}

fn what_is_forgotten(notebook: Notebook) -> Text {
  score = notebook.score(:last_item)
  "This forgets your record for the last item in a list ({score.right} of {score.total} right) "
    + "and all that the page has learned about the rule “{Habit.other_list_style.rule}” "
    + "Changing back won’t restore them."
}

action ask_to_start_over() {
  skip if running

  detail = "This erases your letter and your proofreading, along with everything that the page has learned about your habits."
  if await dialog.confirm(
    "Start over?",
    detail: detail,
    accept: "Erase it all",
    is_destructive: true,
  ) {
    state.start_over()
    navigation.select(:letter)
  }
}

// If another tab starts over, a question about the old desk mustn't come back over the new one.
task withdraw_questions {
  run while state.desk is none

  change_style.stop()
  ask_to_start_over.stop()
}

data GuideRow { role: Role, need: Need, record: Text }
GuideRow is fields.Fields

fn guide_rows(desk: Desk) -> List<GuideRow> {
  roles = Role.all.filter(role => not role.is_routine())
  roles.sorted_by(role => Int(role.need(desk.style))).map(role => {
    score = desk.notebook.score(role)
    record = if score.total == 0 { "Not seen yet" } else { "{score.right} of {score.total} right" }
    GuideRow { role, need: role.need(desk.style), record }
  })
}

view Guide(desk: Desk) {
  live columns = [
    data_table.column("role", "Where", sortable: false, width: 270),
    data_table.column("need", "Comma?", sortable: false, width: 140),
    data_table.column("example", "Example", sortable: false, has_data: false),
    data_table.column("record", "Your record", sortable: false, width: 150),
  ]
  live table = data_table.table(guide_rows(desk), row => row.role.name, @columns, is_paged: false)

  <div class="sheet guide">
    <data_table.Table table={@table} label="Where commas go">
      view cell(row, field) {
        match field {
          "role" => <b class="where">{row.role.label}</b>
          "need" => <span class="need need-{row.need.name}">{answer(row.need)}</span>
          "example" => if example_of(row.role) is some(example) {
            <div><GuideExample example={example} style={desk.style}/></div>
          }
          else => <span class="record">{row.record}</span>
        }
      }
    </data_table.Table>
  </div>
}

table answer(need: Need) -> Str {
  :required  => "Yes"
  :optional  => "Your choice"
  :forbidden => "No"
}
