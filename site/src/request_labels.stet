// How a request is named wherever it's listed, which is by its child and its kind.
import messages
import ../../share/details { Details, Kind }

table Say                | text: Literal? {
  transfer               | `Transfer to another school`
  study_certificate      | `Certificate of studies`
  enrollment_certificate | `Certificate of enrollment`
  other                  | `Other paperwork`
}

Say is translated

pub table kind_name(kind: Kind) -> Text {
  :transfer               => say(:transfer)
  :study_certificate      => say(:study_certificate)
  :enrollment_certificate => say(:enrollment_certificate)
  :other                  => say(:other)
}

pub fn child_and_kind(child: Str, kind: Kind) -> Text { "{child} · {kind_name(kind)}" }

pub view RequestLink(id: Text, child: Text) { <a href="/requests/{id}">{child}</a> }

// The first two lines of a row in a list.
pub view RequestLabel(id: Text, details: Details) {
  <strong><RequestLink id={id} child={details.child}/></strong>
  <small>{kind_name(details.kind)}</small>
}

// The top of a card.
pub view RequestHeading(id: Text, child: Text, kind: Kind) {
  <hgroup><h3><RequestLink id={id} child={child}/></h3><p>{kind_name(kind)}</p></hgroup>
}
