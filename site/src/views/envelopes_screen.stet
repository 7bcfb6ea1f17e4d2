// The guide to stuffing the envelopes.
import browser
import icons { Icon }
import text_search
import unicode
import ../desk
import ../language { is_written }
import ../order/cards { Card, face_of }
import ../order/guests { Group, count_households }
import ../order/household { addressed }
import ../order/piles { Pile, piles_of }
import ../order/stuffing { envelope_list_csv }
import ../order/ticks { Progress }
import ./reminders { ApprovalReminder }

pub view EnvelopesScreen() {
  var typed = ""
  live search = "{unicode.trim(@typed)}"
  live groups = desk.current.groups.filter(group => group.size() > 0)
  live found = @groups.filter(group => has_match(group, @search))
  live total = count_households(@groups)
  live stuffed = count_stuffed(@groups.flat_map(group => desk.current.checklist(group)))

  action print_guide() {
    skip if running

    @typed = ""
    await next_draw()
    Window.print()
  }

  <header>
    <hgroup>
      <h1>"Stuffing the envelopes"</h1>
      <p>"Work through one pile at a time, with the main card in front."</p>
    </hgroup>
    <div class="row screen-only">
      <button disabled={@total == 0} on.click={download_list()}>
        <Icon name={icons.download}/>"Download the list"
      </button>
      <button class="primary" disabled={@total == 0} on.click={print_guide()}>
        <Icon name={icons.printer}/>"Print the guide"
      </button>
    </div>
  </header>
  <ApprovalReminder/>
  if @total == 0 {
    <p class="empty">"There are no envelopes until you've added some guests."</p>
  } else {
    <div class="row screen-only">
      <input
        type="search"
        aria-label="Find a household"
        placeholder="Find a household"
        value={edit @typed}
      />
      <label class="tally end">
        "{@stuffed} of {@total} stuffed" <progress max={@total} value={@stuffed}></progress>
      </label>
    </div>
    if @found.is_empty() { <p class="empty">"No household has that name."</p> }
    <div class="piles">
      for group in @found { <GroupPiles group={group} search={@search}/> }
    </div>
  }
}

fn has_match(group: Group, search: Str) -> Bool {
  search.is_blank() or group.households.any(each => text_search.contains(each.name, search))
}

fn count_stuffed(lines: [Progress]) -> Int {
  lines.sum(line => if line.is_stuffed { line.chore.count } else { 0 })
}

fn download_list() {
  Files.download(File([envelope_list_csv(desk.current.groups, desk.wedding)], "envelopes.csv"))
}

view GroupPiles(group: Group, search: Str) {
  live piles = piles_of(desk.current.checklist(group))

  for i, pile in @piles key pile.cards {
    if pile.lines.any(line => is_found(line, search)) {
      title = if @piles.size == 1 {
        group.name
      } else {
        "{group.name}, pile {i + 1} of {@piles.size}"
      }
      <PileCard title={title} pile={pile} search={search}/>
    }
  }
}

fn is_found(line: Progress, search: Str) -> Bool {
  search.is_blank() or text_search.contains(line.chore.household?.name else "", search)
}

view PileCard(title: Str, pile: Pile, search: Str) {
  <section class="card pile" aria-label={title}>
    <hgroup>
      <h2>{title}</h2>
      <p>"{pile.size().with_noun("envelope", "envelopes")}, {count_stuffed(pile.lines)} stuffed"</p>
    </hgroup>
    <div class="envelope">
      <ol>
        for i, card in pile.cards key card { <Tier card={card} number={i + 1}/> }
      </ol>
      <p class="pocket">"All in {pile.cards[0].language.label}"</p>
    </div>
    <div class="checklist" translate="no">
      for line in pile.lines key line.chore.household?.id {
        if is_found(line, search) { <Tick line={line}/> }
      }
    </div>
  </section>
}

view Tier(card: Card, number: Int) {
  <li class="paper-{face_of(desk.wedding, card).paper.name}">
    "{number}. {desk.title_of_piece(card.piece)}"
  </li>
}

view Tick(line: Progress) {
  live name = line.chore.household?.name else "{line.chore.count} to address by hand"
  live address = line.chore.household?.address else ""

  <label>
    <input
      type="checkbox"
      aria-label={addressed(@name, @address)}
      checked={line.is_stuffed}
      on.change={desk.change(it => it.set_stuffed(line.chore, checked))}
    />
    <span class="as-typed">
      {@name}
      if is_written(@address) { " " <span class="address muted">{@address}</span> }
      if not line.to_replace.is_empty() {
        " "
        <small class="warning">
          "Replace: {line.to_replace.map(card => desk.title_of_piece(card.piece)).join(", ")}"
        </small>
      }
    </span>
  </label>
}
