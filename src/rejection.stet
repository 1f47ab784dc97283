// Why a request was rejected. The client gets "ERR" and the case's name.
pub type Rejection =
  | command   // There's no such command, or it has the wrong number of arguments.
  | hour      // An hour isn't written as 2027-01-06T05:00Z is.
  | size      // The number of cells isn't a power of two from 16 to 65536.
  | range     // A range of hours would end before it starts, or cover more than 31 days.
  | system    // No system in the chain has that name.
  | large     // A reconciliation would list more than 200,000 entries. A shorter range may not.
  | denied    // The token is wrong, or the caller isn't signed in as someone who may do this.
  | early     // The hour hasn't ended, so its table can't be complete.
  | damaged   // The table's quarters add up differently, or a cell counts 2^32 entries or more.
  | conflict  // The table contradicts one that the system sent before.
  | busy      // The server can't take this now, but may later.
