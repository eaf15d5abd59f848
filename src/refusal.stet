// Why a request was refused. The client gets "ERR" and the case's name. Nothing has changed,
// unless it's `try_again`, after which the command may or may not have been saved.
pub type Refusal =
  | login_first  // A connection has to begin with LOGIN.
  | bad_token  // No clerk has that token.
  | try_again  // The store failed, memory is short, or the address has sent too many wrong tokens.
  | unknown_command  // The line isn't a command.
  | bad_arguments  // An argument is missing, extra, malformed or out of range.
  | self_link  // A filing can't be linked to itself.
  | family_too_large  // The link would put a family over its quota.
  | no_such_clerk  // TOKENS has no clerk of exactly that name.
  | not_your_case  // Another clerk subscribes to the case, or it has no clerk to hand it over.
  | case_closed  // The case is closed, and has to be reopened first.
  | no_such_notice  // The clerk has had no notice with so high a number.
  | not_sent  // The number would acknowledge a waiting notice that the clerk was never sent.
  | unacknowledged  // The change would leave a notice that's waiting outside any subscription.
  | too_many_equivalents  // The document would have more numbers than its quota.
