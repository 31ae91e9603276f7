// How an answer looks, to guests and hosts alike.
import icons { Icon }
import ../../share/thing_details { Verdict }

pub view VerdictIcon(verdict: Verdict) {
  match verdict {
    :fine => <Icon name={icons.thumbs_up}/>
    :faulty => <Icon name={icons.triangle_alert}/>
    :unused => <Icon name={icons.circle_slash}/>
  }
}

pub view VerdictBadge(verdict: Verdict) {
  <span class="badge verdict says-{verdict.name}">
    <VerdictIcon verdict={verdict}/>{verdict.label}
  </span>
}
