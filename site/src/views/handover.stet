// The brief, under the buttons that send it.
import icons { Icon }
import widgets/toasts
import ../rules/request { Request }
import ../words/brief
import ../words/figures { listed }
import ./paper { Paper }

pub view Handover(request: Request) {
  live drawn_up = brief.draw_up(request)
  live is_draft = not @drawn_up.lacking.is_empty()

  <div class="handover">
    <div class="tools">
      if @is_draft {
        <p class="lacking" role="status">
          "Before it can be sent, it needs {listed(@drawn_up.lacking)}."
        </p>
      } else {
        <p class="muted">"Ready for the desk."</p>
      }
      <button disabled={@is_draft} on.click={Window.print()}>
        <Icon name={icons.printer}/>"Print"
      </button>
      <button disabled={@is_draft} on.click={copy_out(@drawn_up.text(), "Copied the brief.")}>
        <Icon name={icons.clipboard}/>"Copy as text"
      </button>
    </div>
    <Paper brief={@drawn_up} sheet={request.sheet}/>
  </div>
}

action copy_out(text: Text, message: Text) {
  queue if running

  if await Clipboard.write(text) {
    toasts.show(message, kind: :success)
  } else {
    toasts.show("This browser wouldn't copy it.", kind: :error)
  }
}
