// Everyone's ties, for the officers.
import extra/data_table { column }
import ../../src/reviews
import ../../src/ties { RegisterRow }
import ./layout { Shell }
import ./tie_forms { CorrectButton, TieHistory }
import ./ties_screen { TieEffect }
import ./typed { NameList }
import ./words

view Register() at "/register" in Shell {
  live rows = await Server.ties.register()
  live overdue = await Server.reviews.overdue_names()
  live columns = [
    column("member", "Who"),
    column("organization", "Organization", also_shows: ["all_names"]),
    column("is_blocking", "Effect", searchable: false),
    column("declared_at", "Record", also_shows: ["note"]),
    data_table.actions_column("Actions", width: 96),
  ]
  live table = data_table.table(@rows, row => row.tie.value.id, @columns, default_sort: "member")

  <title>"Register of ties"</title>
  <main class="flow">
    <header>
      <hgroup>
        <h1>"Register of ties"</h1>
        <p>"Only officers see this. One with no tie to the organization can correct a mistake."</p>
      </hgroup>
    </header>
    if not @overdue.is_empty() {
      <p class="alert warning">
        <span>"Yet to confirm their ties for the year: " <NameList names={@overdue}/> "."</span>
      </p>
    }
    <div class="toolbar"><data_table.Search table={@table}/></div>
    <data_table.Table table={@table} label="Ties" empty="Nobody has declared a tie yet.">
      view cell(row, field) { <RegisterCell row={row} field={field}/> }
    </data_table.Table>
    <data_table.Footer table={@table}/>
  </main>
}

view RegisterCell(row: RegisterRow, field: Str) {
  tie = row.tie.value

  match field {
    "member" => <strong><bdi>{tie.member}</bdi></strong>
    "organization" => <div class="lines">
      <div class="lines organization">
        <span><bdi>{tie.organization}</bdi></span>
        if row.main_name is some(main_name) {
          <small>"Another name for " <bdi>{main_name}</bdi></small>
        }
      </div>
      <small class="muted">"{words.nature(tie.nature)} · {words.term(tie.term)}"</small>
    </div>
    "is_blocking" => <TieEffect tie={tie}/>
    "declared_at" => <TieHistory tie={tie}/>
    else => <CorrectButton tie={tie} may_strike_out={true}/>
  }
}
