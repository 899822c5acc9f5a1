// A workshop is a group of friends who play bar after bar together.

// A form shows the message that follows the `where`.
pub type WorkshopName = Text
  where not it.is_blank() and it.char_count() <= 40, "Enter a name of up to 40 characters."

// `members` has their ids, in the order that they joined.
pub data Workshop { name: WorkshopName, host_id: Text, members: List<Text> }
