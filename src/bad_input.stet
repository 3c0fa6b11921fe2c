// A mistake in what a release was given: its plan, its counts or records, or its random bytes.
pub data BadInput { message: Text }

// Names the file that's at fault. Not every mistake has one, since records come in several.
pub fn BadInput.in_file(self, name: Str) -> BadInput { BadInput { message: "{name}: {@message}" } }
