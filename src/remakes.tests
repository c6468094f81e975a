import server/scenarios
import ./scenes { created, Library, open_library, passages_at, with_server }

with scenarios

test "a compilation is remade from the passages that the report lists" {
  with_server(() => {
    Library { val, pat, quinn, ann, bo, .. } = open_library()
    of_bo = created(val.record("bo", [bo]))
    best = created(val.excerpt("best", "{of_bo}:100-200"))
    of_ann = created(val.record("ann", [ann]))
    _ = created(val.compile("keepsake", ["{best}:0-50", "{of_ann}:0-50", "{of_bo}:900-1000"]))

    expect pat.erase(ann).status() == 200
    report = val.client.get("/children/{ann}/erasure")
    harmless = passages_at(report, "items.1.remake.passages")
    expect harmless == ["{best}:0-50", "{of_bo}:900-1000"]
    expect passages_at(report, "items.1.remake.lost").is_empty()
    expect quinn.listen(created(val.compile("remade", harmless))).status() == 200
  })
}

test "a harmless passage of an erased source is found in the files that are left" {
  with_server(() => {
    Library { val, pat, quinn, ann, bo, .. } = open_library()
    duet = created(val.record("duet", ["{ann}:0-100", "{bo}:100-500"]))
    _ = created(val.compile("keepsake", ["{duet}:50-600"]))
    early = created(val.excerpt("early", "{duet}:150-250"))
    _ = created(val.excerpt("within", "{duet}:160-170"))
    mixed = created(val.compile("mixed", ["{duet}:900-910", "{duet}:200-300"]))

    expect pat.erase(ann).status() == 200
    report = val.client.get("/children/{ann}/erasure")
    expect passages_at(report, "items.1.remake.passages") == ["{early}:0-100", "{mixed}:60-110"]
    expect passages_at(report, "items.1.remake.lost") == ["{duet}:100-150", "{duet}:300-600"]

    // Once Bo is erased too, his passages are no longer harmless.
    expect quinn.erase(bo).status() == 200
    later = val.client.get("/children/{ann}/erasure")
    expect passages_at(later, "items.1.remake.passages").is_empty()
    expect passages_at(later, "items.1.remake.lost") == ["{duet}:500-600"]
  })
}

test "a family's report has just the passages that are in its own children's files" {
  with_server(() => {
    Library { cora, val, pat, ann, bo, .. } = open_library()
    di = cora.register("Di", [pat])
    trio = created(val.record("trio", ["{ann}:0-10", "{bo}:10-20", "{di}:30-40"]))
    (of_bo, of_di) = (created(val.record("bo", [bo])), created(val.record("di", [di])))
    _ = created(val.compile("keepsake", ["{trio}:0-50", "{of_bo}:0-5", "{of_di}:0-5"]))
    _ = created(val.excerpt("boclip", "{trio}:10-28"))
    clip = created(val.excerpt("diclip", "{trio}:25-45"))

    report = pat.erase(ann)
    expect passages_at(report, "items.1.remake.passages") == ["{clip}:0-20", "{of_di}:0-5"]
    expect not report.contains("lost")
  })
}
