// Starting an order, and saving it to a file or opening one.
import browser
import icons { Icon }
import router
import uploads
import widgets/dialog
import widgets/menus
import widgets/toasts
import ../desk
import ../order/cards
import ../order/order { Order }
import ../order/order_file { read_order, write_order }
import ../order/sample { sample_order }
import ../order/wedding { Wedding }

pub view OrderMenu() {
  <menus.Popover popup_label="This order">
    view label() { <Icon name={icons.folder_open}/> "Order" }
    <div class="stack order-menu">
      <strong>{desk.wedding.title()}</strong>
      <small class="muted">
        "It's kept in this browser only. Save a file to send it to your printer or your family."
      </small>
      <button on.click={save_file()}>"Save to a file"</button>
      <uploads.FileButton
        accept=".json"
        multiple={false}
        on.files={for file in value { open_file(file) }}
      >
        "Open a file"
      </uploads.FileButton>
      <button on.click={switch_to(Order(Wedding {}))}>"Start a new order"</button>
      <button on.click={switch_to(sample_order())}>"See the sample"</button>
    </div>
  </menus.Popover>
}

pub view SampleNotice() {
  if desk.current.is_sample {
    <div class="sample-notice row screen-only">
      <span>
        <strong>"This is a sample order. "</strong>
        if cards.has_mistake(desk.wedding, :insert("sangeet")) {
          "The checks have caught " <a href="?open=sangeet">"a slip on its Sangeet card"</a> "."
        }
      </span>
      <button class="small end" on.click={switch_to(Order(Wedding {}))}>"Start your own"</button>
      <button class="small ghost" on.click={desk.change(it => it.is_sample = false)}>
        "Adapt this one"
      </button>
    </div>
  }
}

fn save_file() {
  Files.download(File([write_order(desk.current)], "wedding-order.json"))
  menus.close_popover()
}

action open_file(file: File) {
  skip if running

  if await Files.read_text(file) is some(text) and read_order(text) is some(opened) {
    switch_to(opened)
  } else {
    toasts.show("That file isn't an order from this page, so nothing was changed.", kind: :error)
  }
}

action switch_to(next: Order) {
  skip if running

  menus.close_popover()
  if has_work_to_lose() {
    detail = "This browser keeps one order. To keep this one too, save it to a file first."
    if not await dialog.confirm(
      "Replace this order?",
      detail: detail,
      accept: "Replace",
      is_destructive: true,
    ) {
      return
    }
  }

  desk.change(it => it = next)
  router.push("?step=events")
}

fn has_work_to_lose() -> Bool {
  desk.current != sample_order() and desk.current != Order(Wedding {})
}
