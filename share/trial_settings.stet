// What a breeder chooses for a trial. A form shows the message that follows each `where`.

pub type TrialName = Text
  where not it.is_blank() and it.char_count() <= 80, "Enter a name of up to 80 characters."

// The widest span that pins a flowering date down closely enough, in days.
pub type Limit = Int where 1 <= it <= 30, "Choose a limit from 1 to 30 days."

// The code with which a save is refused if it would change a time zone that's fixed.
pub const zone_is_fixed = "zone_is_fixed"
