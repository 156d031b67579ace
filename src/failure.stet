// Why a run stopped. Each case has the message for the crew.
pub type Failure = bad_input(Text) | write_failed(Text)
