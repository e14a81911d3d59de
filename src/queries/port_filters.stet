// The `--port` option, which narrows a question to one port.
pub module

import cli
import /src/ports/rack { Rack }

pub data PortFilter {
  port: Text?,  // show only this port
}

pub PortFilter is cli.Cli { port as "--port NAME" }

// If no port was asked for, every port is kept.
pub fn PortFilter.keeps(self, name: Str) -> Bool { @port is none or @port == name }

// Returns the names of the rack's ports that are kept, in order.
pub fn PortFilter.names_in(self, rack: Rack) -> List<Text> {
  rack.ports.keys().filter(name => @keeps(name)).sorted()
}
