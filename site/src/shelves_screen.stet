// The store, rack by rack, with each hull drawn to the same scale.
import locale
import widgets/tooltips { Tooltips }
import ../../share/status { Standing }
import ../../src/call_list
import ../../src/models
import ../../src/shown_model { ShownModel }
import ./layout { Shell }
import ./model_parts { Hull, StandingBadge }
import ./wording { metres }

const pixels_per_metre = 30

data Rack { key name: Text, models: List<ShownModel> }

view ShelvesScreen() at "/shelves" in Shell {
  live all = await Server.models.list()
  live list = await Server.call_list.current()
  live shelved = @all.filter(model => model.status is not :gone(_, _))
  live listed_ids = Set.of(@list.to_ask.flat_map(call => call.models.map(model => model.id)))

  <title>"Shelves"</title>
  <header><hgroup><h1>"Shelves"</h1><p>{contents(@shelved)}</p></hgroup></header>
  if @shelved.is_empty() {
    <p class="empty">"The shelves are empty. The workshop chief enters hulls under Models."</p>
  }
  <div class="row legend">
    if not @listed_ids.is_empty() { <span class="standing listed">"On the call list"</span> }
    for standing in Standing.all if @shelved.any(model => model.standing == standing) {
      <StandingBadge standing={standing}/>
    }
  </div>
  for rack in by_rack(@shelved) {
    <div class="rack">
      <div class="row-text"><h2>{rack.name}</h2><small>{contents(rack.models)}</small></div>
      <div class="shelf">
        for model in rack.models {
          <ShelvedHull model={model} is_listed={@listed_ids.has(model.id)}/>
        }
      </div>
    </div>
  }
  <Tooltips/>
}

view ShelvedHull(model: ShownModel, is_listed: Bool) {
  <a
    href="/models/{model.id}"
    class.listed={is_listed}
    data-tip={wording.dotted([
      model.ship,
      model.owner,
      metres(model.length),
      wording.outlook(model),
    ])}
  >
    <b>{model.number}</b>
    if model.standing is not :idle {
      <small class="is-{model.standing.name}">{model.standing.label}</small>
    }
    <span style.width="{model.length.units * pixels_per_metre / 100}px">
      <Hull standing={model.standing}/>
    </span>
  </a>
}

fn by_rack(shelved: [ShownModel]) -> List<Rack> {
  var groups = Map<Text, List<ShownModel>>()
  for model in shelved {
    groups.get_or_insert(wording.rack(model.rack.trim()), []).push(model)
  }

  var racks = groups.map((name, held) => Rack { name, models: held })
  locale.sort_by(edit racks, rack => rack.name)
  racks
}

fn contents(held: [ShownModel]) -> Text {
  "{held.size.with_noun("hull", "hulls")} on {metres(held.sum(model => model.length))} of shelf"
}
