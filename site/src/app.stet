// A graphics desk's request form, which tests a reporter's claims before anyone draws the chart.
import icons { Icon }
import router
import widgets/dialog
import widgets/tabs
import widgets/toasts
import ./link
import ./requests
import ./rules/request { Request }
import ./views/handover { Handover }
import ./views/received { Received }
import ./views/start { Start }
import ./views/workbench { Workbench }

type Side = form | brief

view Page(request: Int? = none, edit side: Side = :form) at "/" {
  if link.is_brief(router.fragment()) {
    <Masthead/>
    <Received fragment={router.fragment()}/>
  } else if request is some(id) and requests.all.get(id) is some(open) {
    <OpenRequest key={id} id={id} request={open} side={edit @side}/>
  } else {
    <title>"News Chart Request"</title>
    <Masthead/>
    if request is not none {
      <p class="alert warning notice">"That request isn't saved in this browser."</p>
    }
    <Start/>
  }
  <toasts.ToastList/>
  <dialog.ConfirmDialog/>
}

view Masthead(children: view()) {
  <header class="masthead">
    <a class="brand" href="/"><Icon name={icons.chart_line}/>"News Chart Request"</a>
    children()
  </header>
}

view OpenRequest(id: Int, request: Request, edit side: Side) {
  <title>"{request.title()} · News Chart Request"</title>
  <Masthead>
    <tabs.Tabs
      id="sides"
      aria-label="The request"
      items={Side.all}
      selected={@side}
      on.select={@side = value}
    >
      view label(tab) {
        if tab == :form { "Check the claims" } else { "Brief for the desk" }
      }
    </tabs.Tabs>
    if not request.claims.is_empty() {
      <p class="tally">
        "{request.approved().size} of {request.claims.size.with_noun("claim", "claims")} approved"
      </p>
    }
  </Masthead>
  <main>
    <tabs.Panel id="sides">
      match @side {
        :form => <Workbench id={id} request={request}/>
        :brief => <Handover request={request}/>
      }
    </tabs.Panel>
  </main>
}
