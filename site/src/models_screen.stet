// The table of all models.
import icons { Icon }
import locale
import extra/data_table { DataTable, FilterOption }
import ../../share/status { Standing }
import ../../src/account
import ../../src/models
import ./import_form { ImportForm }
import ./layout { Shell }
import ./model_forms { NewModel }
import ./model_parts { StandingBadge }
import ./wording

view ModelsScreen() at "/models" in Shell {
  live me = await Server.account.me()
  live rows = await Server.models.list()
  live standings = Standing.all.map(it => FilterOption { value: it.name, label: it.label })
  live columns = [
    data_table.column("number", "Model", also_shows: ["ship"]),
    data_table.column("owner", "Client", filter: true),
    data_table.column("rack", "On rack"),
    data_table.column("length", "Length"),
    data_table.column("last_tested", "Last tested"),
    data_table.column("standing", "Status", options: @standings),
  ]
  live table =
    data_table.table(@rows, row => row.id, @columns, default_sort: "standing,last_tested")
  var is_adding = false
  var is_importing = false

  <title>"Models"</title>
  <header>
    <hgroup><h1>"Models"</h1><p>"Every hull that's on the shelves, or once was."</p></hgroup>
    if @me.may_run_workshop {
      <button class="ghost" on.click={@is_importing = true}>"Import a list"</button>
      <button class="primary" on.click={@is_adding = true}>
        <Icon name={icons.plus}/>"Enter a model"
      </button>
    }
  </header>
  <DataTable table={@table} label="All models" empty="No models to show.">
    view cell(row, field) {
      match field {
        "number" => <a class="row-link" href="/models/{row.id}">{wording.model_name(row)}</a>
        "length" => "{wording.metres(row.length)}"
        "last_tested" => "{locale.date(row.last_tested)}"
        "standing" => <StandingBadge standing={row.standing}/>
        else => "{@table.cell_text(row, field)}"
      }
    }
  </DataTable>
  if @is_importing { <ImportForm on.close={@is_importing = false}/> }
  if @is_adding { <NewModel on.close={@is_adding = false}/> }
}
