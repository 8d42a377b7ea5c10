// One client's page in the book.
import locale
import ../../src/account
import ../../src/clients { ShownRename }
import ../../src/contacts
import ../../src/models
import ./client_file { ClientFileSection }
import ./client_forms { ClientEditor }
import ./layout { Shell }
import ./model_list { ModelList }
import ./wording

view ClientScreen(id: Text) at "/clients/{id}" in Shell {
  live me = await Server.account.me()
  live client = await Server.clients.one(id)
  live owned = await Server.models.owned_by(id)
  live file = await Server.contacts.file(id)
  var is_editing = false

  <title>{@client.details.name}</title>
  <header>
    <hgroup>
      <h1>{@client.details.name}</h1>
      <p>{wording.dotted([@client.details.place, wording.looked_after_by(@client.manager)])}</p>
    </hgroup>
    if @me.may_keep_clients {
      <button on.click={@is_editing = true}>"Edit client"</button>
    }
  </header>
  <section>
    <h2>"Their models"</h2>
    <ModelList models={@owned} me={@me} empty="The workshop hasn't entered a model of theirs."/>
  </section>
  if @file is some(file) {
    <ClientFileSection id={id} file={file} owned={@owned} sender={@me.name}/>
  }
  if not @client.renames.is_empty() { <Renames renames={@client.renames}/> }
  if @is_editing {
    <ClientEditor id={id} saved={@client} on.close={@is_editing = false}/>
  }
}

view Renames(renames: List<ShownRename>) {
  <section class="renames">
    <h2>"Changes of name"</h2>
    <ol class="timeline">
      for i, line in renames key i {
        <li class="row-text note">
          <p>"Renamed from {line.old_name} to {line.new_name}."</p>
          <small>"{line.author}, {locale.date_time(line.at)}"</small>
        </li>
      }
    </ol>
  </section>
}
