// Whether the splice in the tray is one to keep.
part of inquiry

// Whether she's told to keep the splice.
pub fn Inquiry.is_kept(self) -> Bool { @evidence.has_good_splice() or @has_passed() }

// Whether to tell her to keep the splice for its reading. If her answers contradict each other, the
// reading may be the one that's wrong.
pub fn Inquiry.has_passed(self) -> Bool {
  claim result
    == (@cut_for.is_empty()
      and @evidence.answers.get(:otdr) == some(:saw(:within_limit))
      and any fault: Fault { @evidence.is_suspect(fault) })

  @is_within_limit() and not @evidence.suspects().is_empty()
}

// A reading from before the splice was broken says nothing of what's in the tray now.
fn Inquiry.is_within_limit(self) -> Bool {
  @is_whole() and @evidence.answers.get(:otdr) == some(:saw(:within_limit))
}

// A splice counts as whole until she spends fiber on a test.
fn Inquiry.is_whole(self) -> Bool { @cut_for.is_empty() }
