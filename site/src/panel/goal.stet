// The player's flags against Grandmother's record, which show whatever else does.
import icons { Icon }

import ../standings
import ../words

pub view Goal() {
  <p class="goal">
    <Icon name={icons.flag}/>
    <span>"You have " <b>{words.flags(standings.tally.total())}</b> "."</span>
    <span>"Grandmother's record is " <b>"{standings.record.total()}"</b> "."</span>
  </p>
}
