// The brief, as the desk reads it on the screen or on paper.
import ../rules/sheet { Sheet }
import ../words/brief as briefs { Brief, Item }
import ./chart { Chart }
import ./verdict { Cautions, Exhibits, Footnote, Stamp, tone }

pub view Paper(brief: Brief, sheet: Sheet) {
  <article class="paper sheet">
    <header>
      <p class="kicker">
        if brief.lacking.is_empty() { "Chart request" } else { "Draft chart request" }
      </p>
      <h1>{brief.title}</h1>
      <dl>
        for (label, given) in brief.facts key label {
          <div><dt class="kicker">{label}</dt><dd>{given}</dd></div>
        }
      </dl>
      if not brief.notes.is_empty() { <p class="notes">{brief.notes}</p> }
    </header>
    if brief.statements.is_empty() {
      <p class="empty">"No claim is approved, so there's nothing to draw yet."</p>
    }
    for at, item in brief.statements {
      <Supported item={item} is_headline={at == 0} brief={brief} sheet={sheet}/>
    }
    if not brief.held_back.is_empty() {
      <section class="held-back">
        <h2 class="kicker">"The chart should not say"</h2>
        for item in brief.held_back { <HeldBack item={item}/> }
      </section>
    }
    if not brief.gaps.is_empty() {
      <section class="gaps">
        <h2 class="kicker">"Gaps in the data"</h2>
        <p>{brief.gaps.join(" ")}</p>
      </section>
    }
    if not brief.paste_notes.is_empty() {
      <section class="paste-notes">
        <h2 class="kicker">"How the table was read"</h2>
        for at, note in brief.paste_notes key at { <p>{note}</p> }
      </section>
    }
  </article>
}

view Supported(item: Item, is_headline: Bool, brief: Brief, sheet: Sheet) {
  <section class="statement good" class.headline={is_headline}>
    <hgroup>
      <p class="kicker">
        if is_headline { "The headline" } else { "It should also say" }
      </p>
      <h2>{item.found.sentence}</h2>
    </hgroup>
    <figure>
      <figcaption>{brief.subtitle}</figcaption>
      <Chart statement={item.statement} sheet={sheet}/>
      if not brief.source.is_empty() { <p class="source">"Source: {brief.source}"</p> }
      <Footnote found={item.found}/>
    </figure>
    <div class="backing">
      <Stamp found={item.found}/>
      <p>{item.found.reason}</p>
      <Exhibits found={item.found} is_whole/>
      <Cautions found={item.found}/>
    </div>
  </section>
}

view HeldBack(item: Item) {
  found = item.found

  <div class="refused {tone(found.verdict)}">
    <div class="backing">
      <h3>{found.sentence}</h3>
      if found.verdict == :confirmed {
        <p>{briefs.unapproved}</p>
      } else {
        <Stamp found={found}/>
        <p>{found.reason}</p>
      }
    </div>
    if found.verdict is :rejected(_) {
      <div class="backing"><Exhibits found={found} is_whole/></div>
    }
  </div>
}
