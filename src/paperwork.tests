import ./village { march, paper }

test "a request from before there were folders keeps its list, whether it's open or closed" {
  photo = PaperV1 { id: 7, name: "Photo", ready_on: march(2), expires_on: march(9) }
  saved = RequestV1 {
    details: Details { child: "Killa", kind: :transfer },
    asked_on: march(1),
    papers: [photo],
    stage: each(Stage.open, Stage.withdrawn, Stage.delivered("trip")),
    changed_on: march(3),
  }

  request = SavedRequest.upgrade(RequestV2.upgrade(saved))
  version = papers.Version { id: 0, ready_on: march(2), expires_on: march(9) }
  expect request.papers(Map()) == [Paper { id: 7, name: "Photo", versions: [version] }]
  expect (request.stage, request.late_days) == (saved.stage, LateDays { before: march(3) })
}

test "a request whose late days were saved as two fields keeps them, and all else" {
  saved = RequestV2 {
    details: Details { child: "Killa", kind: :transfer },
    asked_on: march(1),
    listed: [paper("Photo", 2)],
    stage: :withdrawn,
    kept: look_up([paper("Photo", 2)], Map()) else never,
    sent_back: [SentBack { trip_day: march(2), child: "Kila", kind: :other }],
  }

  request = SavedRequest.upgrade(saved)
  expect (request.details, request.asked_on, request.listed, request.stage)
    == (saved.details, saved.asked_on, saved.listed, saved.stage)
  expect (request.kept, request.sent_back) == (saved.kept, saved.sent_back)
  expect request.late_days == LateDays { before: march(1) }

  changed = RequestV2 { ..saved, changed_on: march(3), lapsed_on: [march(9)] }
  expect SavedRequest.upgrade(changed).late_days
    == LateDays { before: march(3), others: [march(9)] }
}
