// Names that the style sheets go by.
import ../rules/plan { Kind }

// The `data-kind` that gives a kind of plan its color.
pub fn kind_name(kind: Kind?) -> Str { kind?.name else "none" }
