// What the scenario tests share. They run the real server on a simulated network, disk and clock.
import json
import server/scenarios { Reply, TestClient, anonymous, as_user, kill, start }
import ./main

pub fn with_server(scene: fn()) {
  settings = ["COORDINATOR_NAME=cora", "COORDINATOR_PASSWORD=cora password"]
  scenarios.run(main.main, settings: settings, scene)
}

pub fn restart() {
  kill()
  start([])
}

// A member who is signed in.
pub data Person { id: Text, client: TestClient }

fn enter(path: Str, name: Str) -> Person {
  reply = anonymous().post(path, "name={name}&password={name}+password", :form)
  Person { id: reply.text_at("id"), client: as_user(name).with_login(reply) }
}

pub fn join(name: Str) -> Person { enter("/join", name) }
pub fn log_in(name: Str) -> Person { enter("/login", name) }

// The same member, whose requests all have one idempotency key.
pub fn Person.with_key(self) -> Person {
  Person { ..self, client: @client.with_header("idempotency-key", "k") }
}

pub fn Person.set_role(self, member: Person, role: Str) -> Reply {
  @client.put("/members/{member.id}/role", json.object().put("role", role).finish())
}

pub fn child_json(name: Str, guardians: [Text]) -> Text {
  json.object().put("name", name).put("guardians", guardians).finish()
}

// Returns the new child's id.
pub fn Person.register(self, name: Str, guardians: [Person]) -> Text {
  created(@client.post("/children", child_json(name, guardians.map(it => it.id))))
}

pub fn guardians_json(guardians: [Text]) -> Text {
  json.object().put("guardians", guardians).finish()
}

pub fn Person.set_guardians(self, child: Str, guardians: [Person]) {
  body = guardians_json(guardians.map(it => it.id))
  expect @client.put("/children/{child}/guardians", body).status() == 204
}

// A library with a coordinator, a volunteer, and two children: Ann, whose guardians are Pat and
// Pam, and Bo, whose guardian is Quinn.
pub data Library {
  cora: Person,
  val: Person,
  pat: Person,
  pam: Person,
  quinn: Person,
  ann: Text,
  bo: Text,
}

// The children have full names by default, so that a test can search the disk for one.
pub fn open_library(ann_name: Str = "Ann Arbuckle", bo_name: Str = "Bo Bellweather") -> Library {
  (cora, val) = (log_in("cora"), join("val"))
  (pat, pam, quinn) = (join("pat"), join("pam"), join("quinn"))
  expect cora.set_role(val, "volunteer").status() == 204
  (ann, bo) = (cora.register(ann_name, [pat, pam]), cora.register(bo_name, [quinn]))
  Library { cora, val, pat, pam, quinn, ann, bo }
}

// A library with a coordinator and three families. Ann's guardian is Pat, Bo's is Quinn and Cy's is
// Rae.
pub data Cast {
  cora: Person,
  pat: Person,
  quinn: Person,
  rae: Person,
  ann: Text,
  bo: Text,
  cy: Text,
}

pub fn new_cast() -> Cast {
  (cora, pat, quinn, rae) = (log_in("cora"), join("pat"), join("quinn"), join("rae"))
  ann = cora.register("Ann", [pat])
  bo = cora.register("Bo", [quinn])
  cy = cora.register("Cy", [rae])
  Cast { cora, pat, quinn, rae, ann, bo, cy }
}

pub fn Cast.duet_notes(self) -> List<Text> { ["{@ann}:0-10000", "{@bo}:10000-20000"] }

// Uploads a recording of Ann and then Bo, which has the same bytes each time.
pub fn Cast.record_duet(self, also_heard: [Text] = []) -> Reply {
  @cora.record("duet", @duet_notes() + also_heard, 20000)
}

// Returns the ids on the first page of a list.
pub fn Person.listed(self, path: Str) -> List<Text> {
  reply = @client.get(path)
  List.filled_by(reply.int_at("items.size"), at => reply.text_at("items.{at}.id"))
}

// Returns the id of what a request created.
pub fn created(reply: Reply) -> Text {
  expect reply.status() == 201
  reply.text_at("id")
}

// The bytes that are uploaded under a title, which a test can look for in a reply or on the disk.
pub fn audio_of(title: Str) -> Text { "<audio of {title.upper_ascii()}>" }

pub fn recording_path(heard: [Text], duration_ms: Int) -> Text {
  "/recordings?duration_ms={duration_ms}{heard.map(note => "&heard={note}").join("")}"
}

// Uploads with the same title have the same bytes.
pub fn Person.record(self, title: Str, heard: [Text], duration_ms: Int = 60000) -> Reply {
  @upload("{recording_path(heard, duration_ms)}&title={title}", title)
}

pub fn Person.excerpt(self, title: Str, passage: Str) -> Reply {
  @upload("/excerpts?title={title}&passage={passage}", title)
}

pub fn Person.compile(self, title: Str, passages: [Text]) -> Reply {
  named = passages.map(passage => "&passage={passage}").join("")
  @upload("/compilations?title={title}{named}", title)
}

pub fn Person.upload(self, path: Str, title: Str) -> Reply {
  @client.with_header("content-type", "audio/ogg").call_with_bytes("POST", path, audio_of(title))
}

pub fn long_audio_of(title: Str) -> Text { audio_of(title).repeat(200_000) }

// Uploads a few megabytes, which take this long to arrive.
pub fn trickle(uploader: Person, path: Str, title: Str, time: Duration) -> Reply {
  client = uploader.client.with_slow_body(time).with_timeout(time + 1m)
  client.call_with_bytes("POST", "{path}&title={title}", long_audio_of(title))
}

pub fn Person.listen(self, file: Str) -> Reply { @client.get("/files/{file}/audio") }
pub fn Person.consent(self, file: Str) -> Reply { @client.put("/files/{file}/consent", "") }
pub fn Person.withdraw(self, file: Str) -> Reply { @client.delete("/files/{file}/consent") }

pub fn Person.erase(self, child: Str) -> Reply { @client.post("/children/{child}/erasure", "") }

// Whether a file's audio is still anywhere on the server's disk.
pub fn is_on_disk(title: Str) -> Bool { scenarios.count_files_containing(audio_of(title)) > 0 }

// Returns a reply's list of passages, each as an upload would name it.
pub fn passages_at(reply: Reply, path: Str) -> List<Text> {
  List.filled_by(reply.int_at("{path}.size"), at => {
    (from, to) = (reply.int_at("{path}.{at}.from_ms"), reply.int_at("{path}.{at}.to_ms"))
    "{reply.text_at("{path}.{at}.file")}:{from}-{to}"
  })
}

pub fn Person.snapshot(self) -> Text { created(@client.post("/snapshots", "")) }

pub fn Person.restore(self, snapshot: Str) -> Reply {
  @client.post("/snapshots/{snapshot}/restore", "")
}

pub fn Person.delete(self, file: Str) -> Reply { @client.delete("/files/{file}") }

pub fn correction_json(add: [Text], remove: [Text]) -> Text {
  json.object().put("add", add).put("remove", remove).finish()
}

pub fn Person.correct(self, file: Str, add: [Text] = [], remove: [Text] = []) -> Reply {
  @client.post("/files/{file}/corrections", correction_json(add, remove))
}

pub fn Person.preview(self, file: Str, add: [Text] = [], remove: [Text] = []) -> Reply {
  @client.post("/files/{file}/corrections/preview", correction_json(add, remove))
}

pub fn texts_at(reply: Reply, path: Str) -> List<Text> {
  List.filled_by(reply.int_at("{path}.size"), at => reply.text_at("{path}.{at}"))
}

// Returns the files that a correction changed, and those that it erased.
pub fn outcome(reply: Reply) -> (List<Text>, List<Text>) {
  expect reply.status() == 200
  (texts_at(reply, "changed"), texts_at(reply, "erased"))
}

// Returns when a child is heard in a file, such as "0-5 8-9".
pub fn times(viewer: Person, file: Str, child: Str) -> Text {
  reply = viewer.client.get("/files/{file}")
  var stretches = List<Text>()
  for at in 0..reply.int_at("heard.size") {
    if reply.text_at("heard.{at}.child") != child { continue }
    stretches.push("{reply.int_at("heard.{at}.from_ms")}-{reply.int_at("heard.{at}.to_ms")}")
  }

  stretches.join(" ")
}

pub fn refusal(reply: Reply) -> Text { "{reply.status()} {reply.text_at("error")}" }

// Whether a field such as `is_shareable` is true in the viewer's description of a file.
pub fn is_true(viewer: Person, file: Str, field: Str) -> Bool {
  viewer.client.get("/files/{file}").json_at(field) == "true"
}
