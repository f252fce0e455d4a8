// How a street is marked, which is by its verdict, or else as conflicting.
import ../../share/outage { Verdict }

// Streets are listed in this order.
pub table Mark   | label: Str       | tone: Literal {
  definitely     | "Definitely"     | "danger"
  conflicting    | "Conflicting"    | "primary"
  possibly       | "Possibly"       | "warning"
  definitely_not | "Definitely not" | "success"
}

pub fn mark_for(verdict: Verdict?) -> Mark {
  match verdict {
    some(:definitely) => :definitely
    some(:possibly) => :possibly
    some(:definitely_not) => :definitely_not
    none => :conflicting
  }
}

pub view VerdictBadge(verdict: Verdict?) {
  live mark = mark_for(verdict)

  <span class="verdict badge {@mark.tone}">{@mark.label}</span>
}
