// A thing's answers and repairs, the newest first.
import icons { Icon }
import locale
import ../../src/history { Deed, Event, History }
import ./verdict_parts { VerdictIcon }

table words_for(deed: Deed) -> Str {
  :answered(:fine)   => "found it fine"
  :answered(:faulty) => "found it faulty"
  :answered(:unused) => "didn't use it"
  :repaired          => "recorded a repair"
}

pub view Timeline(history: History, time_zone: Str) {
  <section class="stack">
    <h2>"History"</h2>
    if history.events.is_empty() { <p class="muted">"No guest has answered about this yet."</p> }
    <ol class="timeline">
      for i, happened in history.events key i {
        <EventRow happened={happened} time_zone={time_zone}/>
      }
    </ol>
    if history.has_older {
      <p class="muted">"Older answers are with their guests, under Guests."</p>
    }
  </section>
}

view EventRow(happened: Event, time_zone: Str) {
  <li>
    match happened.deed {
      :answered(verdict) => <span class="mark says-{verdict.name}">
        <VerdictIcon verdict={verdict}/>
      </span>
      :repaired => <span class="mark repaired"><Icon name={icons.wrench}/></span>
    }
    <div>
      <p>
        <strong>{happened.who}</strong>" {words_for(happened.deed)}"
        if happened.is_out_of_date { ", but had left before the repair" }
      </p>
      if not happened.note.is_blank() { <q>{happened.note}</q> }
      <small class="muted">{locale.date_time(happened.at, zone: time_zone)}</small>
    </div>
  </li>
}
