// The whole list, with each name's form under each table.
import extra/data_table { Query }
import ../../src/account
import ../../src/places { NameRow }
import ../../src/tables
import ./layout { Shell, waiting, Welsh }

view NamesScreen(
  edit search: Text = "",
  edit filter: Text = "",
  edit sort: Text = "",
  edit page: Int = 1,
  edit page_size: Int = 25,
) at "/names" in Shell {
  live me = await Server.account.me()
  live rulebook = await Server.tables.rulebook()
  live query = query_of(@search, @filter, @sort, @page, @page_size)

  // An awaited query runs before the view is drawn, so it can't read `@query`.
  live found = await Server.places.list(query_of(@search, @filter, @sort, @page, @page_size))
  live columns = [data_table.column("spelling", "Name"), data_table.column("area", "Where")]
    + @rulebook.tables.map(it => data_table.column(it.id, it.name, has_data: false))
    + [data_table.column("exceptions", "Exceptions", sortable: false, options: exception_choices)]

  // That an earlier search found nothing says nothing of this one.
  live is_waiting = @found.query != @query and @found.rows.is_empty()
  live table = data_table.table(
    if @is_waiting { none } else { some(@found.rows) },
    row => row.id,
    @columns,
    @query,
    default_sort: "spelling",
    server_total: @found.total,
    is_loading: @found.query != @query,
    on.query: (@search, @filter, @sort, @page, @page_size) = value.parts(),
  )

  <title>"Names"</title>
  <header>
    <hgroup>
      <h1>"Names"</h1><p>"The paper's agreed spellings, in Welsh alphabetical order."</p>
    </hgroup>
    <a class="button ghost" href="/names/history">"Recent changes"</a>
    if @me.may.has(:add_name) { <a class="button primary" href="/names/new">"Add a name"</a> }
  </header>
  <data_table.DataTable table={@table} label="Names" empty="No names have been added yet.">
    view cell(row, field) { <Cell row={row} field={field}/> }
  </data_table.DataTable>
  if @is_waiting { <p role="status">{waiting}</p> }
}

fn query_of(search: Str, filter: Str, sort: Str, page: Int, page_size: Int) -> Query {
  Query { search, filter, sort, page, page_size }
}

const exception_choices = [
  data_table.FilterOption { value: "some", label: "Has exceptions" },
  data_table.FilterOption { value: "none", label: "Follows the tables" },
]

// A table's column has that table's id as its field.
view Cell(row: NameRow, field: Str) {
  match field {
    "spelling" => {
      <a class="row-link welsh" lang="cy" href="/names/{row.id}">{row.spelling}</a>
      if not row.english.is_empty() { <small class="muted">" {row.english}"</small> }
    }
    "area" => "{row.area}"
    "exceptions" => if row.has_exceptions { <span class="badge warning">"Exception"</span> }
    else => if row.forms.first_where(it => it.table_id == field) is some(form) {
      <span class.muted={form.text == row.spelling}>
        <Welsh form={form.text} of={row.spelling}/>
      </span>
    }
  }
}
