// Reports and overviews.
import server/scenarios
import ../ids { Id }
import ./harness { ask, restart_with, upload, upload_hours, with_server }

with scenarios

test "a report says which entries are missing, where they disappeared and which were only delayed" {
  with_server(() => {
    for system in ["branch", "core", "ledger"] { upload(system, "T08", ["old"]) }
    upload("branch", "T09", ["fine", "late", "lost-1", "lost-2"])
    upload("core", "T09", ["fine", "lost-2"])
    upload("ledger", "T09", ["fine", "unknown"])
    upload("branch", "T10", [])
    for system in ["core", "ledger"] { upload(system, "T10", ["late"]) }

    expect ask("REPORT T09") == [
      "OK 6",
      "differ T09 branch>core entries=4/2 cells=64/64 missing=1 extra=0 delayed=1 pending=0",
      "delayed late branch>core sent=T09 received=T10",
      "missing lost-1 branch>core",
      "differ T09 core>ledger entries=2/2 cells=64/64 missing=1 extra=1 delayed=0 pending=0",
      "missing lost-2 core>ledger",
      "extra unknown core>ledger",
    ]
    expect ask("REPORT T10") == [
      "OK 3",
      "differ T10 branch>core entries=0/1 cells=64/64 missing=0 extra=0 delayed=1 pending=0",
      "delayed late branch>core sent=T09 received=T10",
      "agree T10 core>ledger entries=1/1 cells=64/64",
    ]
  })
}

test "an entry is pending until both adjacent hours are in" {
  with_server(() => {
    upload("branch", "T09", ["a"])
    upload("core", "T09", [])
    upload("branch", "T10", [])
    expect ask("REPORT T09") == [
      "OK 3",
      "differ T09 branch>core entries=1/0 cells=64/64 missing=0 extra=0 delayed=0 pending=1",
      "pending a branch>core only=branch needs=T10",
      "waiting T09 core>ledger entries=0/- cells=64/-",
    ]

    upload("core", "T10", [])
    expect ask("REPORT T09")[2] == "pending a branch>core only=branch needs=T08"
    for system in ["branch", "core"] { upload(system, "T08", []) }
    expect ask("REPORT T09")[2] == "missing a branch>core"
  })
}

test "an entry that either system has is pending beside any hour that can't be read" {
  (holder, other, fate) = each(("branch", "core", "missing"), ("core", "branch", "extra"))
  (unread, agreed) = each(("T08", "T10"), ("T10", "T08"))
  (status, size_at_core) = each(("unresolved", some(16)), ("mismatch", some(32)), ("waiting", none))
  with_server(() => {
    upload(holder, "T09", ["a"])
    upload(other, "T09", [])
    for system in ["branch", "core"] { upload(system, agreed, []) }
    batch = List.filled_by(20, n => Id("JE-{n}"))
    upload("branch", unread, batch, 16)
    if size_at_core is some(size) { upload("core", unread, [], size) }

    expect ask("REPORT {unread}")[1].starts_with("{status} ")
    lines = ask("REPORT T09")
    expect lines[1].ends_with(" missing=0 extra=0 delayed=0 pending=1")
    expect lines[2] == "pending a branch>core only={holder} needs={unread}"

    upload("branch", unread, batch, 256)
    upload("core", unread, [], 256)
    expect ask("REPORT T09")[2] == "{fate} a branch>core"
  })
}

test "an entry that was received in the hour before it was sent is delayed in both hours" {
  with_server(() => {
    upload("branch", "T08", [])
    upload("core", "T08", ["early"])
    upload("branch", "T09", ["early"])
    upload("core", "T09", [])
    for hour in ["T08", "T09"] {
      expect ask("REPORT {hour}")[2] == "delayed early branch>core sent=T09 received=T08"
    }
  })
}

test "an hour is unresolved until both neighbors send larger tables" {
  with_server(() => {
    batch = List.filled_by(20, n => Id("JE-{n}"))
    upload("branch", "T09", batch, 16)
    for system in ["core", "ledger"] { upload(system, "T09", [], 16) }
    upload("core", "T09", [], 256)
    expect ask("REPORT T09") == [
      "OK 2",
      "unresolved T09 branch>core entries=20/0 cells=16/16,256",
      "agree T09 core>ledger entries=0/0 cells=16,256/16",
    ]

    upload("branch", "T09", batch, 256)
    lines = ask("REPORT T09")
    expect lines[..2] == [
      "OK 22",
      "differ T09 branch>core entries=20/0 cells=16,256/16,256 missing=0 extra=0 delayed=0 pending=20",
    ]
  })
}

test "the same entries in tables of different sizes or hours aren't called agreement" {
  with_server(() => {
    upload("branch", "T09", ["a"], 16)
    upload("core", "T09", ["a"], 32)
    upload("ledger", "T10", ["a"], 32)
    expect ask("REPORT T09") == [
      "OK 2",
      "mismatch T09 branch>core entries=1/1 cells=16/32",
      "waiting T09 core>ledger entries=1/- cells=32/-",
    ]
  })
}

test "an overview has a line for every link and hour, even one that nobody sent" {
  with_server(() => {
    for system in ["branch", "core"] { upload(system, "T08", []) }
    upload("branch", "T09", ["late", "lost"])
    upload("core", "T09", [])
    upload("branch", "T10", [])
    upload("core", "T10", ["late"])
    expect ask("OVERVIEW T08 T10") == [
      "OK 6",
      "agree T08 branch>core entries=0/0 cells=64/64",
      "differ T09 branch>core entries=2/0 cells=64/64 missing=1 extra=0 delayed=1 pending=0",
      "differ T10 branch>core entries=0/1 cells=64/64 missing=0 extra=0 delayed=1 pending=0",
      "waiting T08 core>ledger entries=0/- cells=64/-",
      "waiting T09 core>ledger entries=0/- cells=64/-",
      "waiting T10 core>ledger entries=1/- cells=64/-",
    ]
  })
}

test "an overview covers from one hour to 31 days, anywhere in the calendar" {
  with_server(() => {
    expect ask("OVERVIEW 1970-01-01T00:00Z 1970-01-01T00:00Z")[0] == "OK 2"
    expect ask("OVERVIEW 9999-12-01T00:00Z 9999-12-31T23:00Z")[0] == "OK 1488"
    expect ask("OVERVIEW 2027-01-01T00:00Z 2027-02-01T00:00Z") == ["ERR range"]
    expect ask("OVERVIEW T09 T08") == ["ERR range"]
  })
}

test "old hours are compared along today's chain, and a system that's put back has its tables" {
  with_server(() => {
    upload_hours("branch", [("T01", ["x"])])
    upload_hours("core", [("T02", ["x"])])
    upload_hours("ledger", [("T03", ["x"])])

    restart_with(chain: "branch,ledger")
    expect ask("SENT core T02 T02") == ["ERR system"]
    expect ask("REPORT T01") == [
      "OK 2",
      "differ T01 branch>ledger entries=1/0 cells=1024/1024 missing=1 extra=0 delayed=0 pending=0",
      "missing x branch>ledger",
    ]
    expect ask("RECONCILE T01 T03") == [
      "OK 2",
      "clear T01 T03 branch>ledger hours=3/3 missing=0 extra=0 pending=0 late=1 delayed=0",
      "late x branch>ledger sent=T01 received=T03",
    ]

    restart_with(chain: "branch,core,ledger")
    expect ask("SENT core T02 T02")
      == ["OK 1", "sent T02 core entries=1 total=c8530fb1903cc4db cells=1024"]
    expect ask("REPORT T01") == [
      "OK 3",
      "differ T01 branch>core entries=1/0 cells=1024/1024 missing=0 extra=0 delayed=1 pending=0",
      "delayed x branch>core sent=T01 received=T02",
      "agree T01 core>ledger entries=0/0 cells=1024/1024",
    ]
  })
}
