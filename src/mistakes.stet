// A mistake in what the user typed, with the message that explains it.
pub data Mistake { message: Text }

// The same mistake, with the name of the argument that it's in.
pub fn Mistake.in_argument(self, name: Str) -> Mistake { Mistake { message: "{name}: {@message}" } }
