// A form shows a refusal as it is, so one that may come as a surprise begins by saying that nothing
// was saved. Done says that in its own words, and wants only the reason.

const opening = "Not saved. "

pub fn not_saved(reason: Str) -> Text { opening + reason }

pub fn reason_in(message: Str) -> Text { message.strip_prefix(opening) else message }

expect reason_in(not_saved("It's resting.")) == "It's resting."
expect reason_in("The owner has retired Wiring.") == "The owner has retired Wiring."
