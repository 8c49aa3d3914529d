// Book figures are for one moment, so a supervisor who moves it has to say what becomes of them.
pub type BookChoice = clear | keep

// The code of the refusal that they get if they haven't.
pub const needs_book_choice = "needs_book_choice"
