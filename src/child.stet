// A child, as the office records them.

pub type ChildName = Text
  where not it.is_blank() and it.char_count() <= 100, "Enter a name of up to 100 characters."

pub type GroupName = Text where it.char_count() <= 40, "Keep the group to 40 characters."

pub data Profile { name: ChildName, group: GroupName = "" }

pub data Child { profile: Profile }
