// The rules for one port, which every event obeys, whether it's new or replayed.
pub module

import ./events { Kind }
import ./moment_set { MomentSet }

pub type Closer = recovery | restart

// How a break was closed. If the clock said a time before the break's start, `end` is that start.
pub data Closing { end: Moment, closer: Closer, was_clock_behind: Bool }

// Whether the break is known to have lasted from its start until `end`.
pub fn Closing.gives_length(self) -> Bool { @closer is :recovery and not @was_clock_behind }

pub data Counts { breaks: Size = 0, framing: Size = 0, parity: Size = 0, overruns: Size = 0 }

pub table Refusal | message: Str {
  repeated_break  | "this break is already recorded"
  already_open    | "the port already has a break open"
  nothing_open    | "the port has no break open"
}

// A break is known by its start. It's in `open_since` until it moves to `closed`, so there's no
// way to have two open, or to hold one twice.
pub type PortState {
  pub readonly counts: Counts = Counts {},
  pub readonly open_since: Moment? = none,
  pub readonly closed: Map<Moment, Closing> = Map(),
  pub readonly recoveries: MomentSet = MomentSet.new(),  // by the time that each was reported with
}
  // Each break that was counted is either open or closed, and never both.
  claim @counts.breaks == @closed.size + if @open_since is none { 0 } else { 1 }
  claim if @open_since is some(start) { not @closed.has(start) }

  // A break never ends before it starts.
  claim every start, closing in @closed { start <= closing.end }

pub fn PortState.new() -> PortState { PortState {} }

pub fn PortState.has_break(self, start: Moment) -> Bool {
  @open_since == start or @closed.has(start)
}

pub fn PortState.break_starts(self) -> List<Moment> {
  var starts = @closed.keys()
  if @open_since is some(start) { starts.push(start) }
  starts
}

pub fn PortState.refusal(self, kind: Kind, at: Moment) -> Refusal? {
  match kind {
    :line_break if @has_break(at) => :repeated_break
    :line_break => if @open_since is none { none } else { :already_open }
    :recovery | :restart => if @open_since is none { :nothing_open } else { none }
    :framing | :parity | :overrun => none
  }
}

pub fn PortState.record(edit self, kind: Kind, at: Moment) {
  // An event is refused only if it would count a break twice, open a second or close none.
  claim fails == match kind {
    :line_break => old @open_since is not none or (old @closed).has(at)
    :recovery | :restart => old @open_since is none
    :framing | :parity | :overrun => false
  }

  claim if fails { identical(self, old self) }

  // A break that's closed stays exactly as it was closed.
  claim every start, closing in old @closed { @closed.get(start) == closing }

  // No break is lost, and none appears unless it was reported.
  claim every start: Moment {
    @has_break(start)
      == ((old self).has_break(start) or (succeeds and kind is :line_break and start == at))
  }

  // Only a recovery or a restart closes a break, and the break is marked with which it was.
  claim if succeeds and kind is :line_break { @open_since == at }
  claim if old @open_since is some(start) {
    if kind is :recovery | :restart {
      @closed.get(start) is some(closing)
        and (closing.closer is :restart) == (kind is :restart)
        and closing.end == (if at < start { start } else { at })
        and closing.was_clock_behind == (at < start)
    } else {
      @open_since == start
    }
  }

  if @refusal(kind, at) is some(refusal) { fail refusal }
  match kind {
    :line_break => {
      @open_since = at
      @counts.breaks += 1
    }
    :recovery => {
      @close(:recovery, at)
      @recoveries.add(at)
    }
    :restart => @close(:restart, at)
    :framing => @counts.framing += 1
    :parity => @counts.parity += 1
    :overrun => @counts.overruns += 1
  }
}

fn PortState.close(edit self, closer: Closer, at: Moment) {
  start = @open_since.take() else panic("only an open break is closed")
  @closed[start] = Closing { end: max(start, at), closer, was_clock_behind: at < start }
}
