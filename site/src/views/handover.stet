// The brief, under the buttons that send it.
import browser
import icons { Icon }
import widgets/toasts
import ../link
import ../rules/request { Request }
import ../words/brief
import ../words/figures { listed }
import ../words/layout
import ./paper { Paper }

pub view Handover(request: Request) {
  live drawn_up = brief.draw_up(request)
  live is_draft = not @drawn_up.lacking.is_empty()

  <div class="handover">
    <div class="tools">
      if @is_draft {
        <p class="lacking" role="status">
          "Before it can be sent, it needs {listed(@drawn_up.lacking)}."
        </p>
      } else {
        <p class="muted">"Ready for the desk."</p>
      }
      <DataButton request={request}/>
      <PrintButton disabled={@is_draft}/>
      <button disabled={@is_draft} on.click={copy_out(@drawn_up.text(), "Copied the brief.")}>
        <Icon name={icons.clipboard}/>"Copy as text"
      </button>
      <button class="primary" disabled={@is_draft} on.click={copy_link(request)}>
        <Icon name={icons.link}/>"Copy a link for the desk"
      </button>
    </div>
    <Paper brief={@drawn_up} sheet={request.sheet}/>
  </div>
}

pub view PrintButton(...button) {
  <button on.click={Window.print()} ...><Icon name={icons.printer}/>"Print"</button>
}

pub view DataButton(request: Request) {
  <button
    on.click={Files.download(
      File([layout.lay_out(request.sheet, request.has_rates()).csv()], "{request.title()}.csv")
    )}
  >
    <Icon name={icons.download}/>"Data as CSV"
  </button>
}

fn copy_link(request: Request) {
  page = "{browser.window.location.origin}{browser.window.location.pathname}"
  copy_out("{page}#{link.to_fragment(request)}", "Copied. If you change anything, send a new link.")
}

action copy_out(text: Text, message: Text) {
  queue if running

  if await Clipboard.write(text) {
    toasts.show(message, kind: :success)
  } else {
    toasts.show("This browser wouldn't copy it.", kind: :error)
  }
}
