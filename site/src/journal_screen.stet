// All the work in the garden, to search through.
import locale
import extra/data_table { DataTable, Query }
import ../../src/garden_journal { Line }
import ./job_marks { JobLabel }
import ./layout { Shell }
import ./tree_journal { Badges, RecordedOn }

view JournalScreen(
  edit search: Text = "",
  edit filter: Text = "",
  edit sort: Text = "",
  edit page: Int = 1,
  edit page_size: Int = 25,
) at "/journal" in Shell {
  live query = Query {
    search: @search,
    filter: @filter,
    sort: @sort,
    page: @page,
    page_size: @page_size,
  }

  live found = await Server.garden_journal.page(Query {
    search: @search,
    filter: @filter,
    sort: @sort,
    page: @page,
    page_size: @page_size,
  })

  live columns = [
    data_table.column("day", "Day"),
    data_table.column("tree", "Tree", sortable: false),
    data_table.column("job", "Job", sortable: false),
    data_table.column("author", "By", sortable: false),
    data_table.column("note", "Note", sortable: false),
  ]
  live table = data_table.table(
    @found.rows,
    line => "{line.tree_id} {line.entry.number}",
    @columns,
    @query,
    default_sort: "-day",
    server_total: @found.total,
    is_loading: @found.query != @query,
    on.query: (@search, @filter, @sort, @page, @page_size) = value.parts(),
  )

  <title>"Journal"</title>
  <header>
    <hgroup><h1>"Journal"</h1><p>"All the work that has been done in the garden."</p></hgroup>
  </header>
  <DataTable table={@table} label="Journal">
    view cell(line, field) { <Cell line={line} field={field}/> }
  </DataTable>
}

view Cell(line: Line, field: Str) {
  match field {
    "day" => <div>"{locale.date(line.entry.day)} " <RecordedOn entry={line.entry}/></div>
    "tree" => <a class="row-link" href="/trees/{line.tree_id}">{line.tree}</a>
    "job" => <JobLabel name={line.entry.job} symbol={line.entry.symbol}/>
    "author" => "{line.entry.author}"
    else => <div class="row">
      <Badges entry={line.entry}/><span class="written">{line.entry.note}</span>
    </div>
  }
}
