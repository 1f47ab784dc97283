// Collects hourly summaries from a chain of systems, and names the journal entries that went astray
// between them. README.md describes the protocol.
import cli
import io
import net
import system
import tasks
import server/config
import server/listener
import server/saved_state
import server/saved_state_disk
import ./access { Tokens }
import ./chain { Chain, SystemName }
import ./hours
import ./iblt { TableSize }
import ./state { database }
import ./summarize { EntryCount }
import ./talk
import ./sessions

// The claims on handle_connection say who may send and read, and there's no way round them.
claim never uses saved_state.Database.change except [talk.handle_connection]
claim never uses saved_state.Database.state except [talk.handle_connection]

// An accepted table stands for good, so a failed export has to be stopped before it's printed.
claim before io.write_stdout(request) {
  any cli.read<Command>(_, _, _, _, _) returned :summarize(options) {
    summarize.may_print(request, options.entries)
  }
}

// Nothing else is printed but the help, and the address that the server listens on.
claim never uses Stdout except [io.write_stdout, cli.read, listen]

// Names the journal entries that went astray between systems.
type Command =
  | serve(Serve)          // run the collector
  | summarize(Summarize)  // read identifiers, one to a line, and print the request for their table

Command is cli.Cli

data Serve {
  listen: net.Address,  // where systems and auditors connect
  chain: Text,          // the systems that entries pass through, in order, as in branch,core,ledger
  data: cli.File?,      // the folder that holds the tables (data by default)
}

data Summarize {
  system: SystemName,        // the system that recorded the entries
  hour: Text,                // the hour in which it did, as in 2027-01-06T05:00Z
  cells: TableSize = 1_024,  // the table's size, which has to match its neighbors'
  entries: EntryCount?,      // how many entries the system's own records have for that hour
}

// The exit code is 2 for a bad setting, 3 if the data is in use, 4 if it's damaged, and 1 for any
// other failure.
fn main() {
  match cli.read<Command>("finder") {
    :serve(options) => serve(options)
    :summarize(options) => {
      hour = hours.parse(options.hour)
        else fail config.exit_error(2, "--hour needs a whole UTC hour, as in 2027-01-06T05:00Z")
      summarize.run(options.system, hour, options.cells, options.entries)
    }
  }
}

fn serve(options: Serve) {
  system.private_file_modes()  // so that this machine's other users can't read what it saves
  systems = chain.parse(options.chain)
    else fail config.exit_error(2, "--chain needs two or more different names, as in branch,core")
  tokens = access.tokens_from_env(systems)
  data: Path = options.data?.path() else "data"

  // No table is ever removed, so rewriting the files to erase removed ones would be wasted work.
  store_options = saved_state.Options { erase_within: forever }
  with saved_state.Store = saved_state_disk.open_in(database, data, store_options),
      sessions.Requests = sessions.UnderWay {} {
    database.upkeep().run(() => listen(options.listen, systems, tokens))
  }
}

fn listen(address: net.Address, systems: Chain, tokens: Tokens) {
  has_listened = listener.serve(
    address.host,
    address.port,
    talk.options,
    port => Console.line("listening on {address.line_with_port(port)}"),
    connection => talk.handle_connection(edit connection, systems, tokens),
    talk.send_goodbye,
  )
  if not has_listened { tasks.quit(1) }
}
