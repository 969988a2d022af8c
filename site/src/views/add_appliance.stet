// The button that adds appliances, and the catalog that it opens.
import icons { Icon }
import text_search
import widgets/combobox
import widgets/dialog
import ./appliance_form { ApplianceForm }
import ./pictures
import ../words
import ../rules/appliance { Appliance }
import ../rules/catalog { Kind }
import ../state/edits
import ../state/home

type Stage = closed | choosing | describing(name: Text)

pub view AddAppliance() {
  var stage = Stage.closed

  fn add_own(appliance: Appliance) {
    edits.add(appliance)
    @stage = :closed
  }

  <button class="primary" on.click={@stage = :choosing}>
    <Icon name={icons.plus}/> "Add appliances"
  </button>
  match @stage {
    :closed => {}
    :choosing => <Catalog on.describe={@stage = :describing(value)} on.close={@stage = :closed}/>
    :describing(name) => <ApplianceForm
      key={name}
      title="Add your own"
      appliance={Appliance { ..Kind.other.typical(), name }}
      on.save={add_own(value)}
      on.close={@stage = :closed}
    />
  }
}

// It stays open after a pick, since a house has many appliances to add.
view Catalog(on.describe: Text, on.close) {
  var search = ""
  var news = "These are typical figures. Click a name in your list to correct them."
  live matches = Kind.all.filter(
    kind => kind == :other
      or text_search.contains("{kind.label} {kind.group.label}", @search.trim())
  )

  fn pick(kind: Kind) {
    if kind == :other { return on.describe(@search.trim()) }
    edits.add(kind.typical())
    @news = "{kind.label} is now last in your list."
  }

  <dialog.Dialog class="wide-dialog catalog" aria-label="Catalog" on.close={on.close()}>
    <div class="stack">
      <h2>"Add appliances"</h2>
      <combobox.Combobox
        aria-label="Search"
        placeholder="Search, or type a name of your own"
        mode={:always_open}
        text={@search}
        options={@matches}
        on.input={@search = value}
        on.pick={pick(value)}
      >
        view heading(kind, position) {
          if kind != :other and (position == 0 or @matches.get(position - 1)?.group != kind.group) {
            <h3>{kind.group.label}</h3>
          }
        }
        view row(kind) { <Choice kind={kind}/> }
      </combobox.Combobox>
      <footer>
        <p class="muted" role="status">{@news}</p>
        <button class="primary" on.click={on.close()}>"Done"</button>
      </footer>
    </div>
  </dialog.Dialog>
}

view Choice(kind: Kind) {
  live count = home.appliances.count(it => it.kind == kind)

  <Icon name={pictures.of_kind(kind)}/>
  <span class="kind">{kind.label}</span>
  if kind != :other {
    if @count > 0 { <span class="badge success">"{@count} in your list"</span> }
    <small class="muted">{words.watts(kind.watts)}</small>
  }
}
