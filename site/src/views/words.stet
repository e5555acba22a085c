// Wording that several views share.
import ../rules/clock { Minutes, length_text }
import ../rules/history { Topic }

// Gives "12 h or more" for rest, and "45 h or less" for the week.
pub fn round_answer(topic: Topic, minutes: Minutes) -> Text {
  if topic == :rest { "{length_text(minutes)} or more" } else { "{length_text(minutes)} or less" }
}

// Gives "Ada", "Ada and Bo" or "Ada, Bo and Cy".
pub fn list(items: [Text]) -> Text {
  if items.size <= 1 { return items.join("") }
  "{items[..items.size - 1].join(", ")} and {items[items.size - 1]}"
}

expect list(["Ada"]) == "Ada"
expect list(["Ada", "Bo", "Cy"]) == "Ada, Bo and Cy"
