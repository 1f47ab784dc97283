// Handles one connection. A table gets its reply only once it's safely on disk.
import error
import net
import server/listener
import server/rules
import server/saved_state
import ./access { Caller, Tokens }
import ./audit
import ./chain { Chain }
import ./difference
import ./hours { Hour }
import ./iblt { TableSize }
import ./listing
import ./memory
import ./on_file { Statement }
import ./overview { Overview }
import ./protocol
import ./reconcile { Reconciliation }
import ./rejection { Rejection }
import ./report { Section }
import ./sessions { Session }
import ./state { database, State }

const max_line_size = 1_024

pub const options: listener.Options = listener.Options {
  idle_timeout: 5m,
  read_timeout: 30s,
  request_read_timeout: 2m,
  shutdown_timeout: 4s,
}

type Reply =
  | ok
  | report(List<Section>)
  | overview(List<Overview>)
  | reconciled(List<Reconciliation>)
  | statement(Statement)
  | goodbye

// Any error closes the connection. What follows a rejected line may be a table's cells, and those
// mustn't be read as commands.
pub fn handle_connection(edit connection: listener.Connection, chain: Chain, tokens: Tokens) {
  // A table is saved only for a system whose own token was given on this connection.
  claim before State.accept(_, system, _, _) { tokens.has_seen_system(system) }

  // Apart from that, what's saved is read only if an auditor's token was given on this connection,
  // or to show a system its own filings.
  claim before audit.compare(_, _, _) { tokens.has_seen_auditor() }
  claim before audit.largest_size(_, _, _) { tokens.has_seen_auditor() }
  claim before on_file.of_range(system, _, _) {
    tokens.has_seen_auditor() or tokens.has_seen_system(system)
  }

  claim never uses saved_state.Store except [receive_table, saved_state.Database.state]

  // A snapshot expires, and a request may take minutes. So only these three take one, and each is
  // done with it after one link's tables for an hour, or just some filings.
  claim never uses saved_state.Database.state except [
    audit.compare,
    audit.largest_size,
    on_file.of_range,
  ]

  var caller = access.stranger(), session = Session()
  loop {
    // Whoever the caller is taken to be, a token of theirs has been checked.
    invariant if caller.is_auditor() { tokens.has_seen_auditor() }
    invariant every system: Text {
      if caller.is_system(system) { tokens.has_seen_system(system) }
    }

    connection.mark_idle()  // A shutdown doesn't wait for a connection that is between requests.
    reply = respond(edit connection, edit session, edit caller, chain, tokens) catch e {
      match e {
        Rejection(reason) => return connection.send("ERR {reason.name}\n")
        listener.EndReason(reason) => fail reason
        error.Error(failure) => {
          Log.line("can't answer a request: {failure}")
          return connection.send("ERR down\n")
        }
      }
    }

    session.end_request()
    match reply {
      :ok => connection.send("OK\n")
      :report(sections) => listing.send(edit connection, sections)
      :overview(links) => listing.send(edit connection, links)
      :reconciled(pairs) => listing.send(edit connection, pairs)
      :statement(statement) => listing.send(edit connection, [statement])
      :goodbye => return
    }
  }
}

fn respond(
  edit connection: listener.Connection,
  edit session: Session,
  edit caller: Caller,
  chain: Chain,
  tokens: Tokens,
) -> Reply {
  claim before receive_table(_, sender, _, _) { last Caller.may_send_for(_, sender) returned true }
  claim before report.of_hour(_, _, _) { last Caller.may_read(_) returned true }
  claim before overview.of_range(_, _, _, _, _, _) { last Caller.may_read(_) returned true }
  claim before reconcile.of_range(_, _, _, _) { last Caller.may_read(_) returned true }
  claim before on_file.of_range(system, _, _) {
    last Caller.may_see_filings_of(_, system) returned true
  }

  // Each is done with what the request's line says, and along the server's own chain.
  claim before Tokens.sign_in(_, _, role, token) {
    last protocol.parse(_) returned :sign_in(asked, given) and asked == role and given == token
  }

  claim before receive_table(_, system, hour, size) {
    last protocol.parse(_) returned :table(named, asked, cells)
      and named == system
      and asked == hour
      and cells == size
  }

  claim before report.of_hour(along, hour, _) {
    along == chain and last protocol.parse(_) returned :report(asked) and asked == hour
  }

  claim before overview.of_range(along, first, final, _, _, _) {
    along == chain
      and last protocol.parse(_) returned :overview(from, to)
      and from == first
      and to == final
  }

  claim before reconcile.of_range(along, first, final, _) {
    along == chain
      and last protocol.parse(_) returned :reconcile(from, to)
      and from == first
      and to == final
  }

  claim before on_file.of_range(system, first, final) {
    chain.has(system)
      and last protocol.parse(_) returned :sent(named, from, to)
      and named == system
      and from == first
      and to == final
  }

  // Tables are compared only while the memory for their size is reserved. A report or an overview
  // needs more than this, and has a claim of its own.
  claim before difference.between(sent, _) {
    memory.is_reserved(memory.bytes_to_reconcile(sent.cells.size))
  }

  request = protocol.parse(connection.read_line(max_line_size))
  session.begin_request()
  match request {
    :sign_in(role, token) => {
      caller = tokens.sign_in(connection.socket, role, token)
      :ok
    }
    :table(system, hour, size) => {
      if not caller.may_send_for(system) { fail Rejection.denied }
      receive_table(edit connection, system, hour, size)
      :ok
    }
    :report(hour) => {
      if not caller.may_read() { fail Rejection.denied }
      :report(memory.run_report(edit connection, edit session, chain, hour))
    }
    :overview(first, last) => {
      if not caller.may_read() { fail Rejection.denied }
      :overview(memory.run_overview(edit connection, edit session, chain, first, last))
    }
    :reconcile(first, last) => {
      if not caller.may_read() { fail Rejection.denied }
      :reconciled(memory.run_reconciliation(edit connection, edit session, chain, first, last))
    }
    :sent(system, first, last) => {
      if not caller.is_signed_in() { fail Rejection.denied }
      if not chain.has(system) { fail Rejection.system }
      if not caller.may_see_filings_of(system) { fail Rejection.denied }
      :statement(on_file.of_range(system, first, last))
    }
    :quit => :goodbye
  }
}

fn receive_table(edit connection: listener.Connection, system: Str, hour: Hour, size: TableSize) {
  // What's saved is the table that arrived, and it isn't confirmed unless it was accepted.
  claim before State.accept(_, sender, table, _) {
    sender == system and any listener.Connection.read_exact(_, _) returned bytes {
      iblt.decode(hour, bytes) == table
    }
  }

  claim if succeeds { State.accept returned _ }

  bytes = connection.read_exact(size * iblt.bytes_per_cell)
  table = iblt.decode(hour, bytes) else panic("exactly one table was read")
  database.change(rules.no_caller(), (state, tx) => state.accept(system, table, tx.now))
}

pub fn send_goodbye(socket: net.Conn, reason: listener.EndReason) {
  match reason {
    :full => _ = Net.write(socket, "ERR busy\n")
    :too_long => _ = Net.write(socket, "ERR command\n")
    :draining | :idle | :stopped(_) | :closed | :aborted => {}
  }
}
