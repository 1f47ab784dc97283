// Reconciling a range of hours.
import server/scenarios
import ../ids { Id }
import ./harness { ask, upload, upload_hours, with_server }

with scenarios

test "a reconciliation follows an entry to any later hour of its range, and a report doesn't" {
  with_server(chain: "branch,core", () => {
    upload_hours("branch", [("T02", ["a", "b", "c", "d", "e"])])
    upload_hours("core", [
      ("T02", ["a"]),
      ("T03", ["b"]),
      ("T04", ["x"]),
      ("T05", ["d"]),
      ("T06", ["c"]),
    ])
    expect ask("RECONCILE T01 T08") == [
      "OK 5",
      "open T01 T08 branch>core hours=8/8 missing=1 extra=1 pending=0 late=2 delayed=1",
      "missing e branch>core sent=T02",
      "extra x branch>core received=T04",
      "late c branch>core sent=T02 received=T06",
      "late d branch>core sent=T02 received=T05",
    ]
    expect ask("REPORT T02")[3..5] == ["missing c branch>core", "missing d branch>core"]
    expect ask("RECONCILE T01 T04") == [
      "OK 5",
      "open T01 T04 branch>core hours=4/4 missing=3 extra=1 pending=0 late=0 delayed=1",
      "missing c branch>core sent=T02",
      "missing d branch>core sent=T02",
      "missing e branch>core sent=T02",
      "extra x branch>core received=T04",
    ]
  })
}

test "a pair is clear if all was late or delayed, even across the range's ends" {
  with_server(chain: "branch,core", () => {
    upload_hours("branch", [("T00", ["a"]), ("T03", ["d"]), ("T05", ["c"]), ("T08", ["b"])])
    upload_hours("core", [("T01", ["a"]), ("T04", ["c"]), ("T07", ["d"]), ("T09", ["b"])])
    expect ask("RECONCILE T01 T08") == [
      "OK 2",
      "clear T01 T08 branch>core hours=8/8 missing=0 extra=0 pending=0 late=1 delayed=3",
      "late d branch>core sent=T03 received=T07",
    ]
  })
}

test "an identifier that's sent or received twice needs a match each time" {
  with_server(chain: "branch,core", () => {
    upload_hours("branch", [
      ("T01", ["d"]),
      ("T02", ["a"]),
      ("T03", ["d"]),
      ("T04", ["b"]),
      ("T07", ["c"]),
    ])
    upload_hours("core", [("T02", ["c"]), ("T03", ["a", "b"]), ("T05", ["b"]), ("T06", ["a", "d"])])
    expect ask("RECONCILE T01 T08") == [
      "OK 7",
      "open T01 T08 branch>core hours=8/8 missing=2 extra=3 pending=0 late=1 delayed=2",
      "missing d branch>core sent=T03",
      "missing c branch>core sent=T07",
      "extra c branch>core received=T02",
      "extra b branch>core received=T05",
      "extra a branch>core received=T06",
      "late d branch>core sent=T01 received=T06",
    ]
  })
}

test "a wider range may give an adjacent hour's arrival to another sending" {
  with_server(chain: "branch,core", () => {
    upload_hours("branch", [("T01", ["x"]), ("T03", ["x"])])
    upload_hours("core", [("T02", ["x"])])
    expect ask("REPORT T03")[2] == "delayed x branch>core sent=T03 received=T02"
    expect ask("RECONCILE T03 T03") == [
      "OK 1",
      "clear T03 T03 branch>core hours=1/1 missing=0 extra=0 pending=0 late=0 delayed=1",
    ]
    expect ask("RECONCILE T01 T03") == [
      "OK 2",
      "open T01 T03 branch>core hours=3/3 missing=1 extra=0 pending=0 late=0 delayed=1",
      "missing x branch>core sent=T03",
    ]
  })
}

test "an hour that wasn't sent leaves earlier sendings and later arrivals pending" {
  with_server(chain: "branch,core", () => {
    upload_hours("branch", [("T02", ["a"]), ("T07", ["b"])])
    upload_hours("core", [("T02", ["x"]), ("T07", ["y"])], except: ["T04"])
    expect ask("RECONCILE T01 T08") == [
      "OK 6",
      "incomplete T01 T08 branch>core hours=7/8 missing=1 extra=1 pending=2 late=0 delayed=0",
      "waiting T04 branch>core entries=0/- cells=1024/-",
      "missing b branch>core sent=T07",
      "extra x branch>core received=T02",
      "pending a branch>core only=branch hour=T02 needs=T04",
      "pending y branch>core only=core hour=T07 needs=T04",
    ]
  })
}

test "a range with unresolved or mismatched hours is incomplete, though it names no entry" {
  with_server(chain: "branch,core", () => {
    upload_hours("branch", [("T03", List.filled_by(2_000, n => Id("{n + 1}")))])
    upload_hours("core", [], except: ["T06"])
    upload("core", "T06", [], 64)
    expect ask("RECONCILE T01 T08") == [
      "OK 3",
      "incomplete T01 T08 branch>core hours=6/8 missing=0 extra=0 pending=0 late=0 delayed=0",
      "unresolved T03 branch>core entries=2000/0 cells=1024/1024",
      "mismatch T06 branch>core entries=0/0 cells=1024/64",
    ]
  })
}

test "each pair of neighbors is reconciled separately" {
  with_server(() => {
    upload_hours("branch", [("T02", ["a", "b"]), ("T08", ["c"])], except: ["T09"])
    upload_hours("core", [("T05", ["a", "b"])], except: ["T09"])
    upload_hours("ledger", [("T05", ["a"])], except: ["T09"])
    expect ask("RECONCILE T01 T08") == [
      "OK 6",
      "open T01 T08 branch>core hours=8/8 missing=0 extra=0 pending=1 late=2 delayed=0",
      "pending c branch>core only=branch hour=T08 needs=T09",
      "late a branch>core sent=T02 received=T05",
      "late b branch>core sent=T02 received=T05",
      "open T01 T08 core>ledger hours=8/8 missing=1 extra=0 pending=0 late=0 delayed=0",
      "missing b core>ledger sent=T05",
    ]
  })
}

test "a reconciliation has an overview's range and errors" {
  with_server(() => {
    expect ask("RECONCILE 1970-01-01T00:00Z 1970-01-01T00:00Z")[0] == "OK 4"
    expect ask("RECONCILE 9999-12-01T00:00Z 9999-12-31T23:00Z")[0] == "OK 1490"
    expect ask("RECONCILE T08 T01") == ["ERR range"]
    expect ask("RECONCILE 2026-03-01T00:00Z 2026-04-01T00:00Z") == ["ERR range"]
    expect ask("RECONCILE T01 today") == ["ERR hour"]
    expect ask("RECONCILE T01") == ["ERR command"]
  })
}
