// Wording that several views share.
import ../rules/clock { Minutes, length_text }
import ../rules/history { Topic }

// Gives "12 h or more" for rest, and "45 h or less" for the week.
pub fn round_answer(topic: Topic, minutes: Minutes) -> Text {
  if topic == :rest { "{length_text(minutes)} or more" } else { "{length_text(minutes)} or less" }
}

// Names the legs `from..to`, which are counted from 0.
pub fn legs(from: Int, to: Int) -> Text {
  match to - from {
    1 => "leg {to}"
    2 => "legs {from + 1} and {to}"
    else => "legs {from + 1} to {to}"
  }
}

// Gives "Ada", "Ada and Bo" or "Ada, Bo and Cy".
pub fn list(items: [Text]) -> Text {
  if items.size <= 1 { return items.join("") }
  "{items[..items.size - 1].join(", ")} and {items[items.size - 1]}"
}

expect list(["Ada"]) == "Ada"
expect list(["Ada", "Bo", "Cy"]) == "Ada, Bo and Cy"
expect [legs(2, 3), legs(0, 2), legs(1, 4)] == ["leg 3", "legs 1 and 2", "legs 2 to 4"]
