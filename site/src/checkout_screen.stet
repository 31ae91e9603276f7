// What a guest sees when they open their link.
import icons { Icon }
import locale
import ../../src/checkout { GuestPage }
import ./layout { Layout }
import ./question_card { QuestionCard }

view CheckoutScreen(code: Text) at "/checkout/{code}" in Layout {
  live page = await Server.checkout.page(code)
  var picked_ids = Set<Text>()

  // A party may share one link, and each should see what the others have answered.
  task live { await Server.follow_changes() }

  <title>"Checking out of {@page.house_name}"</title>
  <div class="checkout">
    <header>
      <Icon name={icons.house_heart}/>
      <p>"Checking out of"</p>
      <h1>{@page.house_name}</h1>
    </header>
    <main class="stack">
      if @page.is_own_house {
        <p class="alert warning">
          "This is {@page.guest_name}'s link. You host this house, so you can look but not answer."
        </p>
      }
      match @page.phase {
        :upcoming => <TooEarly page={@page}/>
        :closed => <TooLate/>
        :open if @page.questions.is_empty() => <Welcome code={code} page={@page}/>
        :open => <Progress page={@page} picked_ids={@picked_ids}/>
      }
      <ol class="cards">
        for i, question in @page.questions {
          // allow(old-index): A guest's questions never move.
          <QuestionCard
            code={code}
            number={i + 1}
            question={question}
            may_answer={@page.phase is :open and not @page.is_own_house}
            picked_ids={edit @picked_ids}
          />
        }
      </ol>
      if @page.is_mail_stopped {
        <p class="muted mail-choice" role="status">"We won't email you again about this stay."</p>
      } else if @page.has_address {
        <p class="mail-choice">
          <button class="ghost" on.click={await Server.checkout.stop_mail(code)}>
            <Icon name={icons.mail_x}/>
            "Stop emailing me"
          </button>
        </p>
      }
    </main>
  </div>
}

view Welcome(code: Text, page: GuestPage) {
  <div class="card stack notice">
    <h2>"Thanks for staying, {page.guest_name}"</h2>
    if not page.welcome.is_blank() { <blockquote>{page.welcome}</blockquote> }
    <p>
      "Each guest tells us about just three things in the house. There's nothing to test: go by what you noticed."
    </p>
    <button
      class="primary"
      disabled={page.is_own_house}
      on.click={await Server.checkout.start(code)}
    >
      "Show my questions"
      <Icon name={icons.arrow_right}/>
    </button>
  </div>
}

view Progress(page: GuestPage, picked_ids: Set<Text>) {
  live answered = page.questions.count(question => question.verdict is not none)
  live unsent = page.questions.count(it => it.verdict is none and picked_ids.has(it.thing_id))

  <div class="card stack notice" role="status">
    if @answered < page.questions.size {
      <div class="row">
        <p class="count">"{@answered} of {page.questions.size} answered"</p>
        if @unsent > 0 {
          <span class="badge warning end">"{@unsent} not sent yet"</span>
        }
      </div>
      <progress aria-label="Answered" value={@answered} max={page.questions.size}></progress>
    } else {
      <h2>"That's everything. Thank you, {page.guest_name}!"</h2>
      <p>
        if page.questions.any(question => question.verdict is some(:faulty)) {
          "Sorry that something wasn't right. "
        }
        "Your host has your answers. Have a good trip home."
      </p>
    }
  </div>
}

view TooEarly(page: GuestPage) {
  <div class="card stack notice">
    <h2>"Enjoy your stay, {page.guest_name}"</h2>
    <p>
      "Your three questions will be here from "
      <strong>{locale.date_time(page.opens_at, zone: page.time_zone)}</strong>
      ", a day before you leave."
    </p>
  </div>
}

view TooLate() {
  <div class="card stack notice">
    <h2>"This form has closed"</h2>
    <p>"Thanks for staying. If something in the house needs a look, please message your host."</p>
  </div>
}
