// Requests as earlier releases saved them. Each is converted as it's read.
part of paperwork

pub SavedRequest is store.Row {
  version = 3

  fn upgrade(take old: RequestV2) -> SavedRequest {
    SavedRequest {
      details: old.details,
      asked_on: old.asked_on,
      listed: old.listed,
      stage: old.stage,
      kept: old.kept,
      sent_back: old.sent_back,
      late_days: LateDays { before: old.changed_on else old.asked_on, others: old.lapsed_on },
    }
  }
}

// ## From before its late days were one field

data RequestV2 {
  details: Details,
  asked_on: Date,
  listed: List<Listing> = [],
  stage: Stage = :open,
  kept: List<Paper> = [],
  sent_back: List<SentBack> = [],
  changed_on: Date? = none,
  lapsed_on: List<Date> = [],
}

pub RequestV2 is store.Row {
  version = 2

  fn upgrade(take old: RequestV1) -> RequestV2 {
    listed = old.papers.map(paper => {
      own = OwnPaper { name: paper.name, ready_on: paper.ready_on, expires_on: paper.expires_on }
      Listing { id: paper.id, source: :own(own) }
    })

    RequestV2 {
      details: old.details,
      asked_on: old.asked_on,
      listed,
      stage: old.stage,
      kept: if old.stage is :open { [] } else { listed.filter_map(it => it.look_up(Map())) },
      sent_back: old.sent_back,
      changed_on: old.changed_on,
    }
  }
}

// ## From before there were folders

data RequestV1 {
  details: Details,
  asked_on: Date,
  papers: List<PaperV1> = [],
  stage: Stage = :open,
  sent_back: List<SentBack> = [],
  changed_on: Date? = none,
}

pub RequestV1 is store.Row

data PaperV1 { key id: Int, name: PaperName, ready_on: Date? = none, expires_on: Date? = none }
