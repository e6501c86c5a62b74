// The discs that show how a day went.
import icons { Icon }
import ../../src/ledger { Standing }
import ../../src/streak { Outcome }

pub view StandingMark(standing: Standing) {
  <span class="mark {standing.name}">
    match standing {
      :checked_in => <Icon name={icons.check}/>
      :covered => <Icon name={icons.heart}/>
      :paused => <Icon name={icons.pause}/>
      :missing => {}
    }
  </span>
}

pub view DayMark(outcome: Outcome, has_cover: Bool, is_today: Bool) {
  match outcome {
    :kept if has_cover => <StandingMark standing={:covered}/>
    :kept => <span class="mark kept"><Icon name={icons.flame}/></span>
    :rest => <span class="mark"><Icon name={icons.minus}/></span>
    :short if is_today => <StandingMark standing={:missing}/>
    :short => <span class="mark missed"><Icon name={icons.x}/></span>
  }
}
