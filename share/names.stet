// Two friends may have the same name.

// A name as a page shows it, which is without any extra spaces that were typed.
pub fn as_seen(name: Str) -> Text { name.words().list().join(" ") }

// Someone has no habit once they've left the circle.
pub fn with_habit(name: Str, habit: Text?) -> Text { "{as_seen(name)} ({habit else "has left"})" }

expect as_seen(" Sam  Lee ") == "Sam Lee"
