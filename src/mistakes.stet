// Places in the input, and what's wrong there.

// Some columns of one line. Lines count from 1, and columns from 0.
pub data Span { line: Size, first: Size, last: Size } where first <= last

pub fn cell(line: Size, column: Size) -> Span { Span { line, first: column, last: column } }

pub data Mistake { span: Span, message: Text }

pub fn Span.mistake(self, message: Str) -> Mistake { Mistake { span: self, message } }

pub fn Mistake.describe(self) -> Text { "line {@span.line}, column {@span.first + 1}: {@message}" }
