// The hosts. Each is written once, and then chosen for any number of cards.
import icons { Icon }
import widgets/dialog
import ../desk
import ../language { Versions }
import ../order/ids { Id }
import ../order/wedding { Host }
import ./twin_field { Entry, TwinField }

pub view HostList() {
  <hgroup>
    <h2>"Hosts"</h2>
    <p>
      "Write each name once, with its honorifics. It's printed letter for letter, and never corrected."
    </p>
  </hgroup>
  for i, host in desk.wedding.hosts { <HostForm host={host} number={i + 1}/> }
  <div><button on.click={add_host()}><Icon name={icons.plus}/>"Add a host"</button></div>
}

// The first host is nearly always the one who invites, and so starts out on the main card.
fn add_host() {
  id = desk.new_id()
  desk.revise(it => {
    if it.hosts.is_empty() { it.wording.host_ids.push(id) }
    it.hosts.push(Host { id })
  })
}

view HostForm(host: Host, number: Int) {
  fn write(entry: Entry, put: pure fn(edit Host, Versions)) {
    desk.revise_host(host.id, it => put(edit it, entry.text), typed_in: entry.typed_in)
  }

  <div class="card fields host">
    <TwinField
      label="Host {number}"
      role={:host}
      text={host.name}
      on.entry={write(value, (it, text) => it.name = text)}
    />
    <TwinField
      label="Relation of host {number}"
      hint="Optional"
      role={:relation}
      text={host.relation}
      on.entry={write(value, (it, text) => it.relation = text)}
    />
    <button class="ghost icon small" aria-label="Remove host {number}" on.click={remove(host)}>
      <Icon name={icons.trash_2}/>
    </button>
  </div>
}

action remove(host: Host) {
  skip if running

  detail = "The name comes off every card."
  if await dialog.confirm(
    "Remove {host.title()}?",
    detail: detail,
    accept: "Remove",
    is_destructive: true,
  ) {
    desk.revise(it => it.remove_host(host.id))
  }
}

pub data Choice { id: Id, is_chosen: Bool }

pub view HostPicker(chosen: [Id], on.choose: Choice) {
  <fieldset class="choices">
    <legend>"Hosted by"</legend>
    for host in desk.wedding.hosts {
      <label translate="no">
        <input
          type="checkbox"
          checked={chosen.has(host.id)}
          on.change={on.choose(Choice { id: host.id, is_chosen: checked })}
        />
        {host.title()}
      </label>
    }
    if desk.wedding.hosts.is_empty() {
      <span class="muted">"Hosts that you add in the Wording step can be chosen here."</span>
    }
  </fieldset>
}
