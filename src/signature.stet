// Who did something, and when.
pub data Signature { controller: Text, at: Moment }

pub fn Signature.describe(self) -> Text { "by={@controller} at={@at}" }
