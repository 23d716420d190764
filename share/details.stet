// What a request asks for.

pub type Kind = transfer | study_certificate | enrollment_certificate | other

pub type ChildName = Text
  where not it.is_blank() and it.char_count() <= 80,
    "Enter the child's name, in up to 80 characters."

pub type Reason = Text where it.char_count() <= 500, "Keep this to 500 characters."

pub data Details { child: ChildName, kind: Kind, reason: Reason = "" }
