// A field for a text in both languages, with what the checks make of it.
import icons { Icon }
import ../dates/advice { Remark }
import ../desk
import ../language { Language, Versions }
import ../order/cards { Passage, Piece, Role }
import ../order/clashes { clashes_in }
import ../order/ids { Id }

// `typed_in` identifies the box that was typed in, and is none if a button made the change.
pub data Entry { text: Versions, typed_in: Id? = none }

// `piece` is the card that the text is written for. `on.leave` hears the focus leave either box.
pub view TwinField(
  label: Str,
  role: Role,
  text: Versions,
  piece: Piece = :main,
  hint: Str = "",
  on.entry: Entry,
  on.leave,
) {
  var id = desk.new_id()
  live problems = Passage { role, text }.problems()
  live clashing = clashes_in(Passage { role, text }, piece, desk.wedding)

  fn enter(language: Language, version: Str, typed_in: Id? = none) {
    var changed = text
    changed.set(language, version)
    on.entry(Entry { text: changed, typed_in })
  }

  <div class="twin" role="group" aria-label={label} tabindex="-1">
    <div class="twin-label">
      <strong>{label}</strong>
      <small class="muted">{hint}</small>
    </div>
    for language in Language.all {
      // The browser is told not to correct anything, since it would respell names.
      <textarea
        rows="1"
        lang={language.tag}
        aria-label="{label} in {language.label}"
        aria-invalid={@problems.any(problem => problem.blocks(language))}
        placeholder={language.label}
        spellcheck="false"
        autocorrect="off"
        autocapitalize="off"
        value={text.get(language)}
        on.input={enter(language, value, typed_in: "{@id} {language.name}")}
        on.blur={on.leave()}
      ></textarea>
    }
    if advice.agreed_facts(text, role.content) is some(facts) {
      <p class="remark agreed success"><Icon name={icons.check}/>"Both say {facts}"</p>
    }
    <Remarks remarks={advice.remarks_on(@problems) + @clashing}/>
    <div class="offers">
      for offer in advice.suggestions_for(text, role.content) key offer.text {
        <button class="small" on.click={enter(offer.language, offer.text)}>
          "Make the {offer.language.label} “{offer.text}”"
        </button>
      }
    </div>
  </div>
}

pub view Remarks(remarks: [Remark]) {
  for i, remark in remarks key i {
    if remark.must_be_fixed {
      <p class="remark danger"><Icon name={icons.circle_alert}/>{remark.text}</p>
    } else {
      <p class="remark warning"><Icon name={icons.info}/>{remark.text}</p>
    }
  }
}
