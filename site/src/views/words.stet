// Wording that several views share.

// Gives "Ada", "Ada and Bo" or "Ada, Bo and Cy".
pub fn list(items: [Text]) -> Text {
  if items.size <= 1 { return items.join("") }
  "{items[..items.size - 1].join(", ")} and {items[items.size - 1]}"
}

expect list(["Ada"]) == "Ada"
expect list(["Ada", "Bo", "Cy"]) == "Ada, Bo and Cy"
