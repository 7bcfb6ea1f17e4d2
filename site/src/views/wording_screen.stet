// The main card's wording, and the hosts.
import ../desk
import ../language { Versions }
import ../order/ids { set_member }
import ../order/wedding { Wording }
import ./hosts { HostList, HostPicker }
import ./preview { Preview }
import ./twin_field { Entry, TwinField }

pub view WordingScreen() {
  <header>
    <hgroup>
      <h1>"Wording and hosts"</h1>
      <p>"The main card goes in every envelope, in front of the inserts."</p>
    </hgroup>
  </header>
  <div class="workbench">
    <div class="fields">
      <CoupleFields wording={desk.wedding.wording}/>
      <HostList/>
      <MessageFields wording={desk.wedding.wording}/>
    </div>
    <Preview piece={:main}/>
  </div>
}

view CoupleFields(wording: Wording) {
  <h2>"The couple"</h2>
  <TwinField
    label="Named first"
    role={:couple}
    text={wording.first_name}
    on.entry={write(value, (it, text) => it.first_name = text)}
  />
  <TwinField
    label="First family line"
    hint="Optional, as in “daughter of…”"
    role={:family}
    text={wording.first_family}
    on.entry={write(value, (it, text) => it.first_family = text)}
  />
  <TwinField
    label="Named second"
    role={:couple}
    text={wording.second_name}
    on.entry={write(value, (it, text) => it.second_name = text)}
  />
  <TwinField
    label="Second family line"
    hint="Optional"
    role={:family}
    text={wording.second_family}
    on.entry={write(value, (it, text) => it.second_family = text)}
  />
}

view MessageFields(wording: Wording) {
  <h2>"The invitation"</h2>
  <TwinField
    label="Invocation"
    hint="Optional"
    role={:invocation}
    text={wording.invocation}
    on.entry={write(value, (it, text) => it.invocation = text)}
  />
  <HostPicker
    chosen={wording.host_ids}
    on.choose={desk.revise(it => set_member(edit it.wording.host_ids, value.id, value.is_chosen))}
  />
  <TwinField
    label="Request"
    role={:request}
    text={wording.request}
    on.entry={write(value, (it, text) => it.request = text)}
  />
  <TwinField
    label="Closing"
    hint="Optional, such as when and how to reply"
    role={:closing}
    text={wording.closing}
    on.entry={write(value, (it, text) => it.closing = text)}
  />
}

fn write(entry: Entry, put: pure fn(edit Wording, Versions)) {
  desk.revise(it => put(edit it.wording, entry.text), typed_in: entry.typed_in)
}
