// What can happen on a port. Events are all that the ledger saves, and the rest follows from them.
pub module

import bytes { Bytes }

pub table Kind | word: Str  | is_error: Bool {
  line_break   | "break"    | true   // The line dropped.
  recovery     | "recovery" | false  // The line came back.
  restart      | "restart"  | false  // The collector started, and closed a break that was open.
  framing      | "framing"  | true
  parity       | "parity"   | true
  overrun      | "overrun"  | true
}

pub data Event { at: Moment, port: Text, kind: Kind }

pub Event is Bytes { is_saved = true }
