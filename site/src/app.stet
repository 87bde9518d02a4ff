import site
import widgets/dialog
import ./session
import ./views/bench { Bench }
import ./views/cover { Cover }
import ./views/manual_page { Reader }

// A van is often parked where there's no signal, so the page keeps a copy of itself.
const config = site.Config { offline: site.Offline { files: ["icon.svg"] } }

view Page() {
  if session.current is some(inquiry) { <Bench inquiry={inquiry}/> } else { <Cover/> }
  if session.reading is some(page) { <Reader page={page}/> }
  <dialog.ConfirmDialog/>
}
