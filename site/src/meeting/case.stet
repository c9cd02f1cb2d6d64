// The repair that's on the table, with its price in each year and a button for each verdict.
import ../actions/verdict_actions
import ../committee
import ../presses { ignore_held_enter, is_single }
import ../rules/advice { Advice }
import ../rules/defect { Defect }
import ../rules/queue { Entry }
import ../rules/quote { Quote }
import ../state/drawn_year
import ../urgency_label { UrgencyLabel }
import ../wording { pounds }

pub view Case(entry: Entry, advice: Advice) {
  live defect = entry.defect
  live quotes = committee.plan.quotes(committee.defects, @defect)
  live dearest = @quotes.map(quote => quote.total).max() else 0

  <article class="case" id="case" tabindex="-1" aria-label="On the table">
    <Particulars defect={@defect}/>
    <div class="verdicts" role="group" aria-label="Verdict" on.keydown={ignore_held_enter(event)}>
      for quote in @quotes {
        <button
          class="plain verdict"
          id="verdict-{quote.year}"
          class.suggested={advice.year() == quote.year}
          aria-current={entry.status == :scheduled(quote.year)}
          on.click={if is_single(event) { verdict_actions.decide(@defect, quote.year) }}
          on.pointerenter={drawn_year.preview(quote.year)}
          on.pointerleave={drawn_year.preview(none)}
          on.focus={drawn_year.preview(quote.year)}
          on.blur={drawn_year.preview(none)}
        >
          <strong class="when">"{quote.year}"</strong>
          <Price defect={@defect} quote={quote} dearest={@dearest}/>
          if advice.year() == quote.year { <Suggested/> }
        </button>
      }
      <button
        class="plain verdict deferral"
        id="verdict-defer"
        class.suggested={advice.year() is none}
        aria-current={entry.status == :deferred}
        on.click={if is_single(event) { verdict_actions.decide(@defect, none) }}
      >
        <strong class="when">"Defer"</strong>
        <small class="split-up">"Leave it out of the program for now"</small>
        if advice.year() is none { <Suggested/> }
      </button>
    </div>
    <p class="advice">{wording.reason_for(advice, @defect)}</p>
    <Standing entry={entry}/>
  </article>
}

view Standing(entry: Entry) {
  match entry.status {
    :waiting => {}
    :returned(year) => <p class="standing returned">
      "Deferred, but new scaffold makes it cheap in {year}."
    </p>
    :scheduled(_) | :deferred => <p class="standing">
      <span>{wording.standing(entry.status)}</span>
      <button class="link" on.click={if is_single(event) { verdict_actions.reopen(entry.defect) }}>
        "Put it back in the queue"
      </button>
    </p>
  }
}

view Suggested() { <span class="suggestion">"Suggested"</span> }

view Particulars(defect: Defect) {
  <header>
    <p class="place">"No. {defect.number} · {defect.part.label}"</p>
    <UrgencyLabel urgency={defect.urgency}/>
  </header>
  <h2>{defect.title}</h2>
  if not defect.remedy.is_empty() { <p class="remedy">{wording.sentence(defect.remedy)}</p> }
  <dl class="facts">
    <div><dt>"Height"</dt><dd>"{defect.height} m"</dd></div>
    <div><dt>"Worsening"</dt><dd>{wording.rate_of(defect.worsening)}</dd></div>
    <div><dt>"Scaffold"</dt><dd>{wording.scaffold_needed(defect.reach())}</dd></div>
  </dl>
}

view Price(defect: Defect, quote: Quote, dearest: Int) {
  scale = F64(max(dearest, 1)) / 100.0
  is_shared = quote.access < defect.reach().price_alone()

  <span class="bar" aria-hidden="true">
    <span class="work" style.width="{F64(quote.work) / scale}%"></span>
    <span class="access" style.width="{F64(quote.access) / scale}%"></span>
  </span>
  <small class="split-up">
    "{pounds(quote.work)} work + "
    <span class.shared={is_shared}>
      if quote.access > 0 {
        "{pounds(quote.access)} scaffold"
      } else if is_shared {
        "free scaffold"
      } else {
        "no scaffold"
      }
    </span>
  </small>
  <strong class="total">{pounds(quote.total)}</strong>
  if quote.left < 0 {
    <small class="caution">"{pounds(-quote.left)} over"</small>
  } else if quote.year > defect.urgency.due {
    <small class="caution">"Late"</small>
  }
}
