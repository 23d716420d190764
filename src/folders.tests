// The families' folders. Most of these start from the ticket's scene.
import server/scenarios { TestClient, anonymous }
import ./account { joined }
import ./families
import ./main { play }
import ./village { add_family, ask, file_paper, filed, folder_paper, head_teacher, with_parent }

with scenarios

data Scene { teacher: TestClient, rosa: TestClient, quispe: Text, mothers_id: Text }

fn set_up() -> Scene {
  teacher = head_teacher()
  quispe = with_parent(teacher, "Quispe", "rosa")
  mothers_id = file_paper(teacher, quispe.id, "Mother's ID", [(1, 12)])
  Scene { teacher, rosa: quispe.parent, quispe: quispe.id, mothers_id }
}

test "names differ within a folder, though another family may use one" {
  play(() => {
    Scene { teacher, quispe, .. } = set_up()
    before = teacher.send(Server.folders.of(quispe))
    name: Text = each(" MOTHER'S ID ", "Mother's  I\u{ad}D")
    expect file_paper(teacher, quispe, name, [(1, none)]) fails e
      and e.message == "The family's folder already has a paper with that name."
    _ = file_paper(teacher, add_family(teacher, "Mamani"), name, [(1, none)])
    expect teacher.send(Server.folders.of(quispe)) == before
    _ = file_paper(teacher, quispe, "Móther's ID", [(1, none)])
  })
}

test "a folder paper that makes no sense is refused" {
  play(() => {
    Scene { teacher, quispe, .. } = set_up()
    before = teacher.send(Server.folders.of(quispe))
    twice = folder_paper("Card", [(1, 2)]).versions
    (paper, refusal) = each(
      (folder_paper("Card", [(1, 12), (14, 13)]), "A paper can't expire before it's ready."),
      (folder_paper("Card", []), "A paper needs at least one version."),
      (
        FolderPaper { name: "Card", versions: twice + twice },
        "The same version is on the list twice.",
      ),
      (folder_paper("\u{ad}", [(1, 12)]), "Name the paper, in up to 80 characters."),
    )
    expect teacher.send(Server.folders.add(quispe, paper)) fails e and e.message == refusal
    expect teacher.send(Server.folders.of(quispe)) == before
    expect file_paper(teacher, "unknown", "Card", [(1, 2)]) fails e and e.kind is :not_found
  })
}

test "parents read their own folder, and nobody but a teacher changes it" {
  play(() => {
    Scene { teacher, rosa, quispe, mothers_id } = set_up()
    mamani = with_parent(teacher, "Mamani", "juan")
    _ = ask(teacher, mamani.id, "Amaru")
    before = rosa.send(Server.folders.of(quispe))
    expect before.folder.values() == [folder_paper("Mother's ID", [(1, 12)])]
    expect teacher.send(Server.folders.of(quispe)) == FamilyFile { ..before, may_change: true }

    for family_id in [quispe, add_family(teacher, "Condori"), "unknown"] {
      expect mamani.parent.send(Server.folders.of(family_id)) fails e
        and e.message == "That family isn't on the school's list."
    }

    expect joined("mal").send(Server.folders.of(quispe)) fails e and e.kind is :forbidden
    expect anonymous().send(Server.folders.of(quispe)) fails e and e.kind is :signed_out

    saved = filed(rosa, quispe, mothers_id)
    expect file_paper(rosa, quispe, "Card", [(1, 2)]) fails e and e.kind is :forbidden
    expect rosa.send(Server.folders.remove(quispe, mothers_id, Seen.of(saved))) fails e
      and e.kind is :forbidden
    expect rosa.send(Server.folders.of(quispe)) == before
  })
}

test "a family that has only a folder paper isn't removed until that is" {
  play(() => {
    teacher = head_teacher()
    condori = add_family(teacher, "Condori")
    id = file_paper(teacher, condori, "Card", [(1, 12)])
    removing = Server.families.remove(Seen.of(teacher.send(Server.families.list())[0]))
    expect teacher.send(removing) fails e
      and e.message == "A family that has papers in its folder can't be removed."

    out_of_date = Seen.of(folder_paper("Card", [(1, 11)]))
    expect teacher.send(Server.folders.remove(condori, id, out_of_date)) fails e
      and e.code == "changed_elsewhere"
    teacher.send(Server.folders.remove(condori, id, Seen.of(filed(teacher, condori, id))))
    teacher.send(removing)
  })
}
