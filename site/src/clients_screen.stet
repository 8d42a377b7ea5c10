// The table of all clients.
import icons { Icon }
import extra/data_table { DataTable }
import ../../src/account
import ../../src/clients
import ./client_forms { NewClient }
import ./layout { Shell }

view ClientsScreen() at "/clients" in Shell {
  live me = await Server.account.me()
  live rows = await Server.clients.list()
  live columns = [
    data_table.column("name", "Client"),
    data_table.column("place", "Based in"),
    data_table.column("manager", "Manager", filter: true),
  ]
  live table = data_table.table(@rows, row => row.id, @columns, default_sort: "name")
  var is_adding = false

  <title>"Clients"</title>
  <header>
    <hgroup><h1>"Clients"</h1><p>"The yards and shipowners whose models we keep."</p></hgroup>
    if @me.may_keep_clients {
      <button class="primary" on.click={@is_adding = true}>
        <Icon name={icons.plus}/>"Add a client"
      </button>
    }
  </header>
  <DataTable table={@table} label="All clients" empty="No clients to show.">
    view cell(row, field) {
      match field {
        "name" => <a class="row-link" href="/clients/{row.id}">{row.name}</a>
        else => "{@table.cell_text(row, field)}"
      }
    }
  </DataTable>
  if @is_adding { <NewClient on.close={@is_adding = false}/> }
}
