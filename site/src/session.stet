// The fiber that she's working on. There's none until she has measured its tail.
import ./rules/inquiry { Inquiry }
import ./rules/tail { Tail }

pub var current: Inquiry? = none

pub fn begin(tail: Tail) { @current = Inquiry(tail) }
