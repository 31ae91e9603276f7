// One of a guest's questions.
import icons { Icon }
import ../../share/thing_details { Verdict }
import ../../src/checkout { GuestQuestion }
import ./verdict_parts { VerdictBadge, VerdictIcon }

pub view QuestionCard(
  code: Text,
  number: Int,
  question: GuestQuestion,
  may_answer: Bool,
  edit picked_ids: Set<Text>,
) {
  <li class="card stack question" tabindex="-1">
    <div class="question-heading">
      <span class="question-number" aria-hidden="true">
        if question.verdict is none { "{number}" } else { <Icon name={icons.check}/> }
      </span>
      <div>
        <h2>{question.name}</h2>
        if not question.room.is_blank() { <small class="muted">{question.room}</small> }
      </div>
      if question.verdict is some(verdict) {
        <VerdictBadge verdict={verdict}/>
      } else if @picked_ids.has(question.thing_id) {
        <span class="badge warning">"Not sent yet"</span>
      }
    </div>
    if question.verdict is none {
      <p>
        if question.hint.is_blank() { "How was it?" } else { {question.hint} }
      </p>
      if may_answer {
        <AnswerForm code={code} question={question} on.pick={@picked_ids.add(question.thing_id)}/>
      }
    } else if not question.note.is_blank() {
      <p class="muted note">"“{question.note}”"</p>
    }
  </li>
}

// An answer is final, so choosing one and sending it are separate taps.
view AnswerForm(code: Text, question: GuestQuestion, on.pick) {
  var chosen: Verdict? = none
  live is_faulty = @chosen is some(:faulty)

  // If a choice's own handler did this, a reload wouldn't put that choice back.
  task report_pick {
    run while @chosen is not none

    on.pick()
  }

  // allow(unchecked-edit): The form starts blank, and the server refuses a second answer.
  <form on.submit={await Server.checkout.answer(code, question.thing_id, form)}>
    <fieldset class="choices" name="verdict" aria-label="How was it?">
      for verdict in Verdict.all key verdict {
        <label class="choice says-{verdict.name}">
          <input
            type="radio"
            name="verdict"
            value={verdict.name}
            aria-label="{question.name}: {verdict.label}"
            required
            on.change={@chosen = verdict}
          />
          <VerdictIcon verdict={verdict}/>
          {verdict.label}
        </label>
      }
    </fieldset>
    // This stays on the page, so that a stray tap doesn't erase it. It isn't sent while disabled.
    <div hidden={not @is_faulty}>
      <label>
        "What's wrong with it? (optional)"
        <textarea name="note" disabled={not @is_faulty}></textarea>
      </label>
    </div>
    if @chosen is not none {
      <button class="primary" aria-label="Send answer for {question.name}">"Send answer"</button>
    }
  </form>
}
