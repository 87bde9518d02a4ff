import ./session
import ./views/bench { Bench }
import ./views/cover { Cover }

view Page() {
  if session.current is some(inquiry) { <Bench inquiry={inquiry}/> } else { <Cover/> }
}
