import site
import widgets/dialog
import ./rules/inquiry { Inquiry }
import ./rules/tail { Tail }
import ./session
import ./views/bench { Bench }
import ./views/cover { Cover }
import ./views/manual_page { Reader }
import ./views/offer { Offer }
import ./views/parts { Refusal }

// A van is often parked where there's no signal, so the page keeps a copy of itself.
const config = site.Config { offline: site.Offline { files: ["icon.svg"] } }

// These cover every handler on the page. Nothing is saved but by the session's own changes.
claim never uses Storage.set except [session.save]
claim never uses session.save except [session.begin, session.put_away, session.change]

claim never uses session.change except [
  session.answer,
  session.skip,
  session.unskip,
  session.go_back,
  session.pay_for,
  session.remeasure,
  session.fail_again,
  session.finish,
]

// Only six of them change the tail. Any other method of an Inquiry is proved to leave it alone.
claim never uses Inquiry.new except [session.begin]
claim never uses Inquiry.pay_for except [session.pay_for]
claim never uses Inquiry.remeasure except [session.remeasure]
claim never uses Inquiry.fail_again except [session.fail_again]
claim never uses Inquiry.finish except [session.finish]

// Each of those is reached only from its own part of the screen, or after she has agreed to it.
claim never uses session.begin except [Cover]
claim never uses session.pay_for except [Offer]
claim never uses session.remeasure except [bench.TailBar]
claim before session.fail_again(_) { dialog.confirm returned true }
claim before session.finish(_) { dialog.confirm returned true }
claim before session.put_away(_) { dialog.confirm returned true }

// No fiber is counted as spent without her yes, whatever it's for.
claim before Tail.cut() { dialog.confirm returned true }

view Page() {
  if session.was_refused { <Refusal/> }
  if session.current is some(inquiry) { <Bench inquiry={inquiry}/> } else { <Cover/> }
  if session.reading is some(page) { <Reader page={page}/> }
  <dialog.ConfirmDialog/>
}
