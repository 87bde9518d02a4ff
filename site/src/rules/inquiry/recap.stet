// Which answer the line above the step describes.
part of inquiry

// The latest change that she made in this tab. It's `other` after a reload, a refusal or another
// tab's change too, since it isn't saved.
pub type Press = answer(Question) | back | other

// It's the answer that she has just given, which after a change isn't the last in the list. After
// Back, it's that of the move before. Where there's neither, it's the last in the list.
pub fn Inquiry.question_to_recap(self, last_press: Press) -> Question? {
  match last_press {
    :answer(question) => question
    :back if @answered_by_last_move() is some(question) => question
    else => @evidence.answers.keys().last()
  }
}

// The question to which the move that Back would undo gave its answer. A put-back gives none.
fn Inquiry.answered_by_last_move(self) -> Question? {
  earlier = try @history.last()
  @evidence.answers.keys().first_where(it => @evidence.answers.get(it) != earlier.answers.get(it))
}
