// What the tests that play a game share.

// A reply as one line of text.
pub fn unwrapped(rows: [Text]) -> Text { rows.join(" ").words().list().join(" ") }
