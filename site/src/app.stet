import widgets/dialog
import ./session
import ./views/bench { Bench }
import ./views/cover { Cover }
import ./views/manual_page { Reader }

view Page() {
  if session.current is some(inquiry) { <Bench inquiry={inquiry}/> } else { <Cover/> }
  if session.reading is some(page) { <Reader page={page}/> }
  <dialog.ConfirmDialog/>
}
