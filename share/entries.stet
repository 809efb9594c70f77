// What people type about a task. A form shows the message that follows each `where`.

pub type Title = Text
  where not it.is_blank() and it.char_count() <= 80, "Name the task, in up to 80 characters."

pub type Sentence = Text
  where not it.is_blank() and it.char_count() <= 280, "Write a sentence of up to 280 characters."

pub type Note = Text where it.char_count() <= 280, "Keep the note to 280 characters."

// The most is about a working year, which catches a slip of the finger.
pub type DaysLeft = Int where 0 <= it <= 250, "Enter 0 to 250."

// What a person types each morning.
pub data Entry { sentence: Sentence, days_left: DaysLeft }
