// A graphics desk's request form, which tests a reporter's claims before anyone draws the chart.
import icons { Icon }
import widgets/dialog
import widgets/toasts
import ./requests
import ./views/start { Start }
import ./views/workbench { Workbench }

view Page(request: Int? = none) at "/" {
  <header class="masthead">
    <a class="brand" href="/"><Icon name={icons.chart_line}/>"News Chart Request"</a>
  </header>
  if request is some(id) and requests.all.get(id) is some(open) {
    <title>"{open.title()} · News Chart Request"</title>
    <main><Workbench key={id} id={id} request={open}/></main>
  } else {
    <title>"News Chart Request"</title>
    if request is not none {
      <p class="alert warning notice">"That request isn't saved in this browser."</p>
    }
    <Start/>
  }
  <toasts.ToastList/>
  <dialog.ConfirmDialog/>
}
