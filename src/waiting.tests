import json
import tasks
import server/scenarios { Reply }
import ./scenes {
  audio_of, created, is_true, join, Library, log_in, open_library, Person, restart, with_server,
}

with scenarios

// Ann's guardians are Pam and Pat, Bo's is Quinn and Al's is Pat. R is a recording of Bo and Ann, E
// is an excerpt of Bo in R, and S is a recording of Al and Ann.
data Term {
  cora: Person,
  pat: Person,
  pam: Person,
  quinn: Person,
  val: Person,
  ann: Text,
  bo: Text,
  al: Text,
  r: Text,
  e: Text,
  s: Text,
}

fn begin_term() -> Term {
  Library { cora, val, pat, pam, quinn, ann, bo } = open_library("Ann", "Bo")
  cora.set_guardians(ann, [pam, pat])  // This isn't the order in which they joined.
  al = cora.register("Al", [pat])
  r = created(cora.record("r", ["{bo}:0-5000", "{ann}:5000-15000", "{bo}:15000-20000"], 20000))
  e = created(cora.excerpt("e", "{r}:0-5000"))
  s = created(cora.record("s", ["{al}:0-5000", "{ann}:5000-10000"], 10000))
  Term { cora, pat, pam, quinn, val, ann, bo, al, r, e, s }
}

// Returns a reply's list, such as "Ann (pam, pat), Bo (quinn)".
fn listed_in(reply: Reply) -> Text {
  entries = json.decode<List<WaitView>>(reply.json_at("waiting_for"))
  entries.map(entry => "{entry.name} ({entry.guardians.map(it => it.name).join(", ")})").join(", ")
}

fn awaited(viewer: Person, file: Str) -> Text { listed_in(viewer.client.get("/files/{file}")) }

fn awaited_to_listen(listener: Person, file: Str) -> Text {
  reply = listener.listen(file)
  expect reply.status() == 403 and reply.text_at("error") == "consent_needed"
  expect reply.text_at("message") == "not every guardian has consented"
  listed_in(reply)
}

fn all_consent(guardians: [Person], file: Str) {
  for guardian in guardians { expect guardian.consent(file).status() == 204 }
}

test "a file waits for every guardian until somebody answers" {
  with_server(() => {
    Term { cora, quinn, val, bo, r, e, .. } = begin_term()
    for staff in [cora, val] { expect awaited(staff, r) == "Ann (pam, pat), Bo (quinn)" }
    expect awaited_to_listen(val, r) == "Ann (pam, pat), Bo (quinn)"
    entry = val.client.get("/files/{r}").json_at("waiting_for.1")
    expect entry.replace(bo, "BO").replace(quinn.id, "QUINN")
      == `{"child":"BO","name":"Bo","guardians":[{"id":"QUINN","name":"quinn"}]}`
    expect val.client.get("/members").status() == 403
    expect cora.client.get("/files/{e}").json_at("waiting_for") == "[]"
    expect not cora.client.get("/files").contains("waiting_for")
    expect not cora.client.get("/children/{bo}/files").contains("waiting_for")
  })
}

test "a file waits for fewer as the answers come in, and again for one who withdraws" {
  with_server(() => {
    Term { cora, pat, pam, quinn, val, r, .. } = begin_term()
    all_consent([pat], r)
    expect awaited(cora, r) == "Ann (pam), Bo (quinn)"
    all_consent([pam], r)
    expect awaited(cora, r) == "Bo (quinn)"
    all_consent([quinn], r)
    expect awaited(cora, r) == ""
      and is_true(cora, r, "is_shareable")
      and val.listen(r).body == audio_of("r")

    expect pat.withdraw(r).status() == 204 and awaited(cora, r) == "Ann (pat)"
    restart()
    expect awaited(cora, r) == "Ann (pat)"
  })
}

test "a guardian of a brother and sister is waited for under both" {
  with_server(() => {
    Term { cora, pat, r, s, .. } = begin_term()
    expect awaited(pat, s) == "Ann (pam, pat), Al (pat)"
    all_consent([pat], s)
    expect awaited(pat, s) == "Ann (pam)" and awaited_to_listen(pat, s) == "Ann (pam)"
    expect awaited(cora, r) == "Ann (pam, pat), Bo (quinn)"
  })
}

test "a file waits for a new guardian, and for one who comes back" {
  with_server(() => {
    Term { cora, pat, pam, quinn, val, bo, r, .. } = begin_term()
    all_consent([pat, pam, quinn], r)
    cora.set_guardians(bo, [val, quinn])
    expect awaited(cora, r) == "Bo (val)"
    cora.set_guardians(bo, [pat])
    expect awaited(cora, r) == ""
    cora.set_guardians(bo, [quinn])
    expect awaited(cora, r) == "Bo (quinn)"
  })
}

test "a file waits for the children in its corrected notes" {
  with_server(() => {
    Term { cora, pat, pam, quinn, bo, al, r, e, .. } = begin_term()
    all_consent([pat, pam, quinn], r)
    expect cora.correct(r, ["{al}:0-1000"]).status() == 200
    expect awaited(cora, r) == "Ann (pam, pat), Bo (quinn), Al (pat)"
    expect awaited(cora, e) == "Bo (quinn), Al (pat)"

    expect cora.correct(e, remove: [bo, al]).status() == 200
    expect awaited(cora, e) == "" and awaited(cora, r) == "Ann (pam, pat), Bo (quinn)"
  })
}

test "a restored file waits for everyone again" {
  with_server(() => {
    Term { cora, pat, quinn, r, .. } = begin_term()
    all_consent([pat, quinn], r)
    snapshot = cora.snapshot()
    expect cora.delete(r).status() == 204 and cora.client.get("/files/{r}").status() == 404
    expect cora.restore(snapshot).status() == 200
    expect awaited(cora, r) == "Ann (pam, pat), Bo (quinn)"
  })
}

test "a family isn't told that a file waits for another family" {
  with_server(() => {
    Term { cora, pat, pam, quinn, val, bo, r, s, .. } = begin_term()
    expect awaited(pat, r) == "Ann (pam, pat)" and awaited(quinn, r) == "Bo (quinn)"
    expect awaited(pam, s) == "Ann (pam, pat)"  // Al is Pat's child, but not Pam's.
    expect awaited_to_listen(quinn, r) == "Bo (quinn)"
    expect quinn.listen(s).status() == 404 and not quinn.listen(s).contains("waiting_for")
    all_consent([quinn], r)
    expect awaited(quinn, r) == "" and not is_true(quinn, r, "is_shareable")
    expect awaited_to_listen(quinn, r) == ""

    // A guardian gets the whole list only while they're on the staff.
    cora.set_guardians(bo, [val])
    expect awaited(val, r) == "Ann (pam, pat), Bo (val)"
    expect cora.set_role(val, "family").status() == 204 and awaited(log_in("val"), r) == "Bo (val)"
  })
}

// Staff get a list just when the file isn't shareable, unless it has gone.
fn check_list_agrees(staff: Person, file: Str) {
  (shown, heard) = (staff.client.get("/files/{file}"), staff.listen(file))
  if shown.status() != 404 {
    expect (listed_in(shown) == "") == (shown.json_at("is_shareable") == "true")
  }

  if heard.status() is not 200 | 404 { expect listed_in(heard) != "" }
}

test "a list agrees with the rest of its reply while others answer, join and erase" {
  with_server(() => {
    Term { cora, pat, pam, quinn, val, ann, bo, r, .. } = begin_term()
    all_consent([pat, pam], r)
    _ = simulate(only: [], () => {
      tasks.all(
        () => {
          all_consent([quinn], r)
          expect pat.withdraw(r).status() == 204 and pam.erase(ann).status() == 200
        },
        () => cora.set_guardians(bo, [quinn, join("rae")]),
        () => {
          for _ in 0..3 { check_list_agrees(val, r) }
        },
      )
    })

    expect val.client.get("/files/{r}").status() == 404 and val.listen(r).status() == 404
  })
}
