import ./village { march }

test "a request from before there were folders keeps its list, whether it's open or closed" {
  photo = PaperV1 { id: 7, name: "Photo", ready_on: march(2), expires_on: march(9) }
  saved = RequestV1 {
    details: Details { child: "Killa", kind: :transfer },
    asked_on: march(1),
    papers: [photo],
    stage: each(Stage.open, Stage.withdrawn, Stage.delivered("trip")),
    changed_on: march(3),
  }

  request = Request.upgrade(saved)
  version = papers.Version { id: 0, ready_on: march(2), expires_on: march(9) }
  expect request.papers(Map()) == [Paper { id: 7, name: "Photo", versions: [version] }]
  expect (request.stage, request.waits_from()) == (saved.stage, march(3))
}
