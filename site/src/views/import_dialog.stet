// Takes a guest list from a file or the clipboard. Nothing changes until it's confirmed.
import browser
import icons { Icon }
import uploads
import widgets/dialog
import ../language { is_written }
import ../lists/sheet { Contents, read_file, read_pasted }
import ./import_preview { ImportPreview }

data Chosen { name: Text, contents: Contents }

pub view ImportDialog(on.close) {
  var pasted = ""
  var chosen: Chosen? = none
  live list = if @chosen is some(file) { file.contents } else { read_pasted(@pasted) }

  action open_file(file: File) {
    restart if running

    text = await Files.read_text(file)
    @chosen = Chosen {
      name: Files.name(file),
      contents: if text is some(found) { read_file(found) } else { :unreadable },
    }

    @pasted = ""
  }

  <dialog.AlertDialog class="import-dialog" aria-label="Import a list" on.close={on.close()}>
    <div class="stack">
      <hgroup>
        <h2>"Import a list"</h2>
        <p>
          "The first row has the headings: Household or Name, and any of Group, Language, Address and your events. Under an event, write yes or no."
        </p>
      </hgroup>
      <div class="row">
        <uploads.FileButton
          accept=".csv,text/csv"
          multiple={false}
          on.files={for file in value { open_file(file) }}
        >
          <Icon name={icons.upload}/>"Choose a CSV file"
        </uploads.FileButton>
        <span class="muted">{@chosen?.name else ""}</span>
      </div>
      <label>
        "Or paste cells from a spreadsheet"
        <textarea
          class="cells"
          spellcheck="false"
          autocorrect="off"
          autocapitalize="off"
          value={@pasted}
          on.input={
            @pasted = value
            @chosen = none
          }
        ></textarea>
      </label>
      if @list is :sheet(found) {
        <ImportPreview key={found.headings.cells} sheet={found} on.close={on.close()}/>
      } else {
        if @list is :stray_quote(row) {
          <p class="alert danger" role="alert">
            "That couldn't be read as a list, since a quotation mark in row {row} could run cells together. If it's a ditto mark, write out what it stands for. Otherwise, in your spreadsheet, save it as CSV UTF-8, and choose that file."
          </p>
        } else if @chosen is not none or is_written(@pasted) {
          <p class="alert danger" role="alert">
            "That couldn't be read as a list. In your spreadsheet, save it as CSV UTF-8, and choose that file."
          </p>
        }
        <footer class="row"><button class="end" on.click={on.close()}>"Cancel"</button></footer>
      }
    </div>
  </dialog.AlertDialog>
}
