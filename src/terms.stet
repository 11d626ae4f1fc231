// What a business offers to pay.

pub type Amount = Int where 1 <= it <= 100_000_000, "Enter whole dollars, from 1 to 100,000,000."

pub type Note = Text where it.char_count() <= 500, "Keep the note to 500 characters."

// An ordinary sponsor may share the event with others from its trade. An exclusive one doesn't.
pub type Kind = ordinary | exclusive

pub data Terms { ordinary: Amount? = none, exclusive: Amount? = none, note: Note = "" }
  where ordinary is not none or exclusive is not none, "Enter at least one amount.",
    exclusive is none or (exclusive else 0) > (ordinary else 0),
    "The exclusive amount has to be larger than the ordinary one."

pub fn Terms.amount(self, kind: Kind) -> Amount? {
  match kind {
    :ordinary => @ordinary
    :exclusive => @exclusive
  }
}
