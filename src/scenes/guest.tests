// What a guest does with the code in their link.
import server/scenarios { anonymous }
import ../../share/thing_details { Note, Verdict }
import ../checkout

// Starts a guest's form, and returns what it asks about.
pub fn start_form(code: Str) -> List<Text> {
  anonymous().send(Server.checkout.start(code))
  anonymous().send(Server.checkout.page(code)).questions.map(question => question.name)
}

pub fn reply(code: Str, name: Str, verdict: Verdict, note: Note = "") {
  questions = anonymous().send(Server.checkout.page(code)).questions
  question = questions.first_where(it => it.name == name) else panic("they weren't asked that")
  anonymous().send(Server.checkout.answer(code, question.thing_id, verdict, note))
}
