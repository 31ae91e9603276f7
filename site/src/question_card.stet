// One of a guest's questions.
import ../../src/checkout { GuestQuestion }

pub view QuestionCard(number: Int, question: GuestQuestion) {
  <li class="card stack question">
    <div class="question-heading">
      <span class="question-number" aria-hidden="true">"{number}"</span>
      <div>
        <h2>{question.name}</h2>
        if not question.room.is_blank() { <small class="muted">{question.room}</small> }
      </div>
    </div>
    <p>
      if question.hint.is_blank() { "How was it?" } else { {question.hint} }
    </p>
  </li>
}
