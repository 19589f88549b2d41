// The first screen, where a request is begun or an earlier one is picked up.
import icons { Icon }
import ../examples
import ../requests
import ../rules/request { Request }
import ./paste { PasteForm }

pub view Start() {
  <main class="start">
    <section class="pitch">
      <p class="kicker">"Graphics desk"</p>
      <h1>"Does the headline match the numbers?"</h1>
      <p class="standfirst">
        "Paste a table and say what the chart should show. Each claim is tested before anyone draws it, and the desk gets a brief with the rows behind every statement."
      </p>
    </section>
    <section class="sheet">
      <PasteForm button="Start the request" on.table={requests.open_new(Request(value))}/>
    </section>
    if not requests.all.is_empty() { <Earlier/> }
    <Examples/>
  </main>
}

view Earlier() {
  <section class="earlier">
    <h2>"Your requests"</h2>
    <ul class="list" tabindex="-1">
      for id in requests.all.keys().reversed() {
        request = requests.all.get(id) else continue
        title = request.title()
        <li>
          <div>
            <a href="?request={id}">{title}</a>
            <small>
              "{request.approved().size} of {request.claims.size.with_noun("claim", "claims")} approved"
            </small>
          </div>
          <button
            class="ghost icon"
            aria-label="Delete {title}"
            on.click={requests.delete(id, title)}
          >
            <Icon name={icons.trash_2}/>
          </button>
        </li>
      }
    </ul>
  </section>
}

view Examples() {
  <section class="examples">
    <h2>"Three headlines that don't match"</h2>
    <div>
      for example in examples.all {
        <button
          class="plain sheet"
          aria-label="Open the example: {example.story}"
          on.click={requests.open_new(example.request())}
        >
          <span class="kicker">"Example · {example.story}"</span>
          <del>{example.teaser}</del>
          <ins>{example.snag}</ins>
        </button>
      }
    </div>
  </section>
}
