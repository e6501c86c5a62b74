// The discs that show how a day went.
import icons { Icon }
import ../../src/ledger { Standing }

pub view StandingMark(standing: Standing) {
  <span class="mark {standing.name}">
    match standing {
      :checked_in => <Icon name={icons.check}/>
      :covered => <Icon name={icons.heart}/>
      :paused => <Icon name={icons.pause}/>
      :missing => {}
    }
  </span>
}
