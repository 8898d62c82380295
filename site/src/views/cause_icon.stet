import icons { Icon }
import ../rules/cause { Cause }

pub view CauseIcon(cause: Cause) {
  <span class="cause-icon cause-{cause.name}">
    match cause {
      :unreliable => <Icon name={icons.dices}/>
      :breakage => <Icon name={icons.bug}/>
      :bad_machine => <Icon name={icons.server_crash}/>
    }
  </span>
}
