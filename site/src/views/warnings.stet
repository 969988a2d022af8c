// The warnings of a close call and of a restart, which the headline and the outcome both give.
import ../words
import ../rules/restart { Restart }
import ../state/answers { prospects }
import ../state/home

pub fn due_for(expected: prospects) -> List<Text> {
  var due = List<Text>()
  if expected.first_close_call is some(elapsed) { due.push(close_call_warning(elapsed)) }
  if expected.risky_restart is some(restart) { due.push(restart_warning(restart)) }
  due
}

fn close_call_warning(elapsed: Size) -> Text {
  "It’s a close call {words.moment(home.outage, elapsed * 60)}: "
    + "a short burst of use in that hour could take the battery down to its reserve and cut the power."
}

fn restart_warning(restart: Restart) -> Text {
  "When the power comes back {words.moment(home.outage, restart.elapsed * 60)}, "
    + "the motors starting together could draw {words.watts(restart.watts)}, "
    + "over the {words.watts(home.equipment.inverter.surge_limit)} surge limit. "
    + "Start them one at a time."
}
