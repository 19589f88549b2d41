// What the desk sees when it opens a link.
import ../link
import ../requests
import ../words/brief
import ./handover { DataButton, PrintButton }
import ./paper { Paper }

pub view Received(fragment: Str) {
  live sent = link.from_fragment(fragment)

  <main class="handover">
    if @sent is some(request) {
      <title>"Brief: {request.title()}"</title>
      <div class="tools">
        <p class="muted">
          "This is the request as it was sent. Its claims were checked again just now."
        </p>
        <DataButton request={request}/>
        <PrintButton/>
        <button on.click={requests.open_new(request)}>"Edit a copy"</button>
      </div>
      <Paper brief={brief.draw_up(request)} sheet={request.sheet}/>
    } else {
      <title>"News Chart Request"</title>
      <p class="alert danger">
        "This link is damaged, or was cut short on its way. Ask the reporter to send it again."
      </p>
    }
  </main>
}
