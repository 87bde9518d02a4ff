import ./session
import ./views/cover { Cover }
import ./views/gauge { Gauge }

view Page() {
  if session.current is some(inquiry) {
    <main class="flow"><Gauge tail={inquiry.tail}/></main>
  } else {
    <Cover/>
  }
}
