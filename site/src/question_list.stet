// A sale's questions and answers.
import widgets/relative_time { RelativeTime }
import ../../src/questions { QuestionView }
import ../../src/sales { SaleView }

pub view Questions(sale: SaleView, asked: List<QuestionView>) {
  if asked.is_empty() { <p class="muted">"No questions yet."</p> }
  <ul class="list questions">
    for question in asked { <QuestionRow sale={sale} question={question}/> }
  </ul>
  if sale.may_ask {
    <form
      on.submit={
        await Server.questions.ask(sale.id, form)
        form.reset()
      }
    >
      <div>
        <label>
          "Ask the seller"
          <textarea name="text" rows="2" aria-label="Ask the seller"></textarea>
          <small>"Once it's answered, everyone sees your question, but not your name."</small>
        </label>
      </div>
      <div><button>"Send question"</button></div>
    </form>
  }
}

view QuestionRow(sale: SaleView, question: QuestionView) {
  <li>
    <div>
      <p class="question">{question.text}</p>
      <small>
        <span class="asker">{question.asker}</span>
        " · "
        <RelativeTime at={question.asked_at} is_past={true}/>
      </small>
      if question.answer is some(answer) {
        <p class="answer">{answer}</p>
      } else if sale.may_answer {
        <form on.submit={await Server.questions.answer(sale.id, question.id, form)}>
          <div>
            <textarea
              name="text"
              rows="2"
              aria-label="Your answer to {question.text}"
              placeholder="Everyone will see your answer, and it can't be changed."
            ></textarea>
          </div>
          <div><button aria-label="Answer {question.text}">"Answer"</button></div>
        </form>
      } else {
        <p class="answer muted">
          if sale.closed_at is none { "Waiting for an answer." } else { "Not answered." }
        </p>
      }
    </div>
  </li>
}
