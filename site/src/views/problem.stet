// What's wrong with a form as it's been filled in, in words for the clerk.
pub data Problem { message: Text }
