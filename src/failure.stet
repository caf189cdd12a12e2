// The ways that a run can fail. Each one holds the message for the user.
pub type Failure = gave_up(Text) | bad_input(Text) | write_failed(Text)
