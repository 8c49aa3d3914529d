// Where an item stands, with the most urgent for a supervisor first.
pub table Status | label: Str             | tone: Literal {
  sent_back      | "Sent back"            | "danger"
  below_zero     | "Below zero"           | "danger"
  close_call     | "Close call"           | "warning"
  ready          | "Ready"                | "primary"
  clash          | "Recount: same minute" | "warning"
  recount_asked  | "Recount asked for"    | "warning"
  uncounted      | "Not counted"          | "neutral"
  accepted       | "Accepted"             | "success"
}

pub fn Status.can_be_accepted(self) -> Bool { self is :sent_back | :close_call | :ready }
pub fn Status.needs_recount(self) -> Bool { self is :clash | :recount_asked }
pub fn Status.waits_for_staff(self) -> Bool { self is :uncounted or @needs_recount() }

pub fn Status.waits_for_supervisor(self) -> Bool {
  self is not :accepted and not @waits_for_staff()
}
