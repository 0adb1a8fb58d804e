// What buyers ask a seller. Everyone sees a question once it's answered, so that all the bidders
// know the same things. Nobody but the seller is told who asked.
import calls
import server/backend { Tx, User }
import ./access
import ./allowances
import ./letters
import ./pausing
import ./state { Question, State }

pub type Message = state.Message

pub data QuestionView { key id: Text, asker: Text, text: Text, answer: Text?, asked_at: Moment }

// Each question mails the seller, so one buyer can't have many waiting.
const max_unanswered = 3

export query list(user: User, db: State, sale_id: Text) -> List<QuestionView> {
  // A buyer gets only their own questions, and answered ones that don't say who asked.
  claim if succeeds and db.sales.row(sale_id)?.seller_id != user.id {
    every shown in result {
      db.questions.row((sale_id, shown.id)) is some(saved)
        and shown.text == saved.text
        and (saved.asker_id == user.id or (saved.answer is not none and shown.asker == "A buyer"))
    }
  }

  sale = access.sale(db, user.id, sale_id, :see)
  access.questions(db, user.id, sale_id, sale).map(((id, question)) => QuestionView {
    id,
    asker: access.asker_label(db, user.id, sale, question),
    text: question.text,
    answer: question.answer.map(answer => Text(answer)),
    asked_at: question.asked_at,
  })
}

export mutation ask(edit db: State, edit tx: Tx, sale_id: Text, text: Message) {
  sale = access.sale(db, tx.user_id, sale_id, :ask)
  pausing.check_not_paused(tx, sale)
  visible = access.questions(db, tx.user_id, sale_id, sale)
  if visible.count(((_, question)) => question.answer is none) >= max_unanswered {
    fail calls.invalid(
      "You have {max_unanswered} questions waiting. Ask again once one is answered."
    )
  }

  allowances.spend(edit db, tx, :questions)
  db.questions.insert((sale_id, tx.new_id()), Question {
    asker_id: tx.user_id,
    text,
    asked_at: tx.now,
  })

  letters.queue(edit tx, sale.seller_id, sale_id, "A question: {sale.listing.title}", text)
}

// People bid on the strength of an answer, so it can't be changed afterward.
export mutation answer(
  edit db: State,
  edit tx: Tx,
  sale_id: Text,
  question_id: Text,
  text: Message,
) {
  sale = access.sale(db, tx.user_id, sale_id, :answer)
  question =
    db.questions.get((sale_id, question_id)) else fail calls.not_found("There's no such question.")
  if question.answer is not none {
    fail calls.invalid("That question has already been answered.")
  }

  db.questions.put((sale_id, question_id), Question { ..question, answer: text })
  letters.queue(edit tx, question.asker_id, sale_id, "An answer: {sale.listing.title}", text)
}
