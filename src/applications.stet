// One application to one funder.
import server/store
import ./questions { Number, Question }
import ./refusal { Refusal }

pub type Application {
  pub readonly questions: List<Question> = [],  // in the order of their numbers
}

pub Application is store.Row

pub fn Application.new() -> Application { Application {} }

// Adds a question, or replaces the one that has its number.
pub fn Application.set_question(edit self, take question: Question) {
  @questions.retain(other => other.number != question.number)
  @questions.push(question)
  @questions.sort_by(each => each.number)
}

pub fn Application.remove_question(edit self, number: Number) {
  _ = @questions.remove(@position_of(number))
}

fn Application.position_of(self, number: Number) -> Size {
  @questions.find_where(question => question.number == number)
    else fail Refusal(:missing, "there's no question {number}")
}
