// The figures at the top of a house's overview, and its next three questions.
import ../../src/overview { Summary, Tally, UpNext }
import ./thing_parts { StandingBadge }
import ./wording
import ../../src/things

pub view Health(summary: Summary) {
  live tally = summary.tally

  <section class="card stack health">
    <h2>"{wording.confirmed_share(@tally)}"</h2>
    <TallyBar tally={@tally}/>
    <dl>
      <Figure label="Fine" count={@tally.confirmed} class="confirmed"/>
      <Figure label="Due a look" count={@tally.due} class="overdue"/>
      <Figure label="To recheck" count={@tally.repaired} class="repaired"/>
      <Figure label="Faulty" count={@tally.faulty} class="faulty"/>
    </dl>
    <p class="muted pace">
      "Keeping this list up to date takes about {summary.checkouts_a_month.with_noun("checkout", "checkouts")} a month."
    </p>
  </section>
}

view Figure(label: Str, count: Int, ...div) {<div ...><dt>{label}</dt><dd>"{count}"</dd></div>}

// The same figures are always given in words beside this.
pub view TallyBar(tally: Tally) {
  <div class="tally-bar" aria-hidden="true">
    if tally.confirmed > 0 {
      <span class="confirmed" style.flex-grow="{tally.confirmed}"></span>
    }
    if tally.due > 0 { <span class="overdue" style.flex-grow="{tally.due}"></span> }
    if tally.repaired > 0 {
      <span class="repaired" style.flex-grow="{tally.repaired}"></span>
    }
    if tally.faulty > 0 {
      <span class="faulty" style.flex-grow="{tally.faulty}"></span>
    }
  </div>
}

pub view NextQuestions(house_id: Text, up_next: [UpNext]) {
  <section class="card stack up-next">
    <header>
      <h2>"Next guest's questions"</h2>
      <a href="/houses/{house_id}/guests">"Send a link"</a>
    </header>
    <ol>
      for next in up_next key next.thing.id { <NextQuestion house_id={house_id} next={next}/> }
    </ol>
  </section>
}

view NextQuestion(house_id: Text, next: UpNext) {
  live thing = next.thing

  <li>
    <div>
      <a href="/houses/{house_id}/things/{@thing.id}">{@thing.details.name}</a>
      <small class="muted">{wording.reason_to_ask(@thing)}</small>
      if next.is_often_unused {
        <small class="warning unused">
          "The last three guests didn't use it. "
          <button
            class="link"
            aria-label="Pause {@thing.details.name}"
            on.click={await Server.things.set_paused(house_id, @thing.id, true)}
          >
            "Pause it"
          </button>
        </small>
      }
    </div>
    <StandingBadge standing={@thing.standing}/>
  </li>
}
