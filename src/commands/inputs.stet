// The files that a command is given, as text that main has already read.
import json { Json }
import ../problem { Problem }
import ../published { Layout, Table }

// A file's text, with its name for messages.
pub data Input { name: Text, text: Text }

// Runs `parse` on the text, and names the file in any problem.
pub fn Input.parse<T>(self, parse: fn(Str) -> T fails Problem) -> T {
  parse(@text) catch e { fail e.within(@name) }
}

pub fn decode<T: Json + Owned>(text: Str) -> T {
  json.decode_strict<T>(text) catch e {
    offset = e.offset else fail Problem("{e}")
    fail Problem("line {text.bytes[..offset].count(byte => byte == '\n') + 1}: {e}")
  }
}

pub fn read_table(table_file: Input, layout: Layout, layout_file: Input) -> Table {
  layout.check() catch e { fail e.within(layout_file.name) }
  table_file.parse(text => published.read(text, layout))
}
