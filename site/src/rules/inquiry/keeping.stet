// Whether the splice in the tray is one to keep. A reading that's within the limit does two things:
// it always forbids a retry, and it has her keep the splice unless her other answers contradict it.
part of inquiry

// Whether she's told to keep the splice, for either reason.
pub fn Inquiry.should_keep(self) -> Bool {
  @evidence.has_good_splice() or @should_keep_for_reading()
}

// If no suspect is left, her answers contradict each other, and the reading may be what's wrong.
pub fn Inquiry.should_keep_for_reading(self) -> Bool {
  claim result
    == (@paid_for.is_empty()
      and @evidence.answers.get(:otdr) == some(:saw(:within_limit))
      and any fault: Fault { @evidence.is_suspect(fault) })

  @reading_forbids_retry() and not @evidence.suspects().is_empty()
}

// A reading from before the splice was broken says nothing of what's in the tray now.
fn Inquiry.reading_forbids_retry(self) -> Bool {
  @is_whole() and @evidence.answers.get(:otdr) == some(:saw(:within_limit))
}

// A splice counts as whole until she spends fiber on a test.
fn Inquiry.is_whole(self) -> Bool { @paid_for.is_empty() }
