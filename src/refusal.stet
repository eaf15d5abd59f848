// Why a request was refused. The client gets "ERR" and the case's name, and nothing has changed.
pub type Refusal = unknown_command | bad_arguments | self_link
