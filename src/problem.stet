// The failure for input that can't be used.

pub data Problem { message: Text }

pub Problem is Shown {
  fn text(self) -> Text { @message }
}

pub fn Problem.new(message: Str) -> Problem { Problem { message } }

// Says where the problem is, as in "line 3: …".
pub fn Problem.within(self, place: Str) -> Problem { Problem("{place}: {@message}") }
